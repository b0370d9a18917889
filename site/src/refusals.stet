// A refusal is about the choices that were sent, but Stet keeps it until the form is sent again.
import notices { Notice }

// A form calls this when the person changes one of its choices.
pub action dismiss() {
  overlap if running

  refusals = notices.all.filter(is_refusal)
  for refusal in refusals { refusal.choose(:dismiss) }

  // If they pressed anything while they waited for one, Stet repeats it at the foot of the window.
  await until not notices.all.any(it => refusals.has(it))
  for notice in notices.all {
    if notice.kind is :unsaved_work and refusals.any(it => it.text == notice.text) {
      notice.choose(:dismiss)
    }
  }
}

// A doubt about whether a save went through isn't one. Nor is a field's note that it was changed
// elsewhere.
fn is_refusal(notice: Notice) -> Bool {
  notice.form is not none and match notice.kind {
    :invalid | :blank | :forbidden | :not_found => true
    :changed_elsewhere => notice.field is none
    else => false
  }
}
