// Tells someone when another person has cancelled their booking or cut it short.
import server/backend { Tx, User }
import server/private_rows { Private }
import ../share/minutes { Span }
import ./access
import ./account
import ./state { Booking, State }
import ./tools

pub type Cause = state.Cause

// `span` is the time that they had booked.
pub data Notice { key booking_id: Text, cause: Cause, by: Text, tool: Text, span: Span }

// Does nothing if the booking is the caller's own.
pub fn send(edit db: State, tx: Tx, booking_id: Str, booking: Booking, cause: Cause) {
  stint = booking.stint
  if stint.preparator_id == tx.user_id { return }
  notice = state.Notice { cause, by_id: tx.user_id, tool_id: stint.tool_id, span: stint.span }
  db.notices.put((stint.preparator_id, booking_id), Private(stint.preparator_id, notice))
}

fn shown(db: State, booking_id: Str, saved: state.Notice) -> Notice {
  Notice {
    booking_id,
    cause: saved.cause,
    by: account.name_of(db, saved.by_id),
    tool: tools.name_of(db, saved.tool_id),
    span: saved.span,
  }
}

// Gives the user's notices, in the order that their bookings start.
export query mine(user: User, db: State) -> List<Notice> {
  access.own_notices(db, user)
    .map(((booking_id, saved)) => shown(db, booking_id, saved))
    .sorted_by(notice => notice.span.start)
}

export mutation dismiss(edit db: State, edit tx: Tx, booking_id: Text) {
  db.notices.remove((tx.user_id, booking_id))
}

// This takes whole notices, since a newer one about the same booking has the same id.
export mutation dismiss_all(user: User, edit db: State, counted: List<Notice>) {
  for notice in counted {
    stored = db.notices.get((user.id, notice.booking_id)) else continue
    if access.own_notice(user, stored) is some(saved)
        and shown(db, notice.booking_id, saved) == notice {
      db.notices.remove((user.id, notice.booking_id))
    }
  }
}
