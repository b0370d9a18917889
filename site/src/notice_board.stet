// What others have done to the viewer's bookings. Each notice stays until it's dismissed.
import ../../share/minutes { day_of, day_text }
import ../../src/notices { Notice }

pub view NoticeBoard() {
  live waiting = Server.notices.mine()

  for notice in @waiting else [] {
    <div class="alert warning notice" role="status">
      <p>{message(notice)}</p>
      <button class="small" on.click={await Server.notices.dismiss(notice.booking_id)}>
        "Got it"
      </button>
    </div>
  }
}

fn message(notice: Notice) -> Text {
  booking =
    "your booking of {notice.tool} on {day_text(day_of(notice.span.start))}, {notice.span.text()}"
  match notice.cause {
    :cancelled => "{notice.by} cancelled {booking}."
    :cut_short => "{notice.by} cut short {booking}."
    :tool_withdrawn => "{notice.by} cancelled {booking}, since the tool is out of service."
  }
}
