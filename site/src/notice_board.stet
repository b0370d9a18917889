// What others have done to the viewer's bookings. Each notice stays until it's dismissed.
import ../../share/minutes { day_of, day_text }
import ../../src/notices { Notice }

const shown_at_first = 3

// This keeps a request well under the server's limit, however many notices there are.
const dismissed_at_once = 1000

pub view NoticeBoard() {
  var shows_all = false
  live fetched = Server.notices.mine()
  live waiting = @fetched else []

  fn dismiss_all(counted: List<Notice>) {
    for part in counted.chunks(dismissed_at_once) { await Server.notices.dismiss_all(part) }
    @shows_all = false
  }

  for i, notice in @waiting if i < shown_at_first or @shows_all {
    <div class="alert warning notice" role="status">
      <p>{message(notice)}</p>
      <button class="small" on.click={await Server.notices.dismiss(notice.booking_id)}>
        "Got it"
      </button>
    </div>
  }
  if @waiting.size > 1 {
    <div class="row notice-count">
      <span>"You have {@waiting.size} notices."</span>
      if @waiting.size > shown_at_first and not @shows_all {
        <button class="small" on.click={@shows_all = true}>
          "Show {@waiting.size - shown_at_first} more"
        </button>
      }
      <button class="small" on.click={await dismiss_all(copy @waiting)}>"Dismiss all"</button>
    </div>
  }
}

fn message(notice: Notice) -> Text {
  booking =
    "your booking of {notice.tool} on {day_text(day_of(notice.span.start))}, {notice.span.text()}"
  match notice.cause {
    :cancelled => "{notice.by} cancelled {booking}."
    :cut_short => "{notice.by} cut short {booking}."
    :tool_withdrawn => "{notice.by} cancelled {booking}, since the tool is out of service."
  }
}
