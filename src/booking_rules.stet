// The rules about what the book may hold. `State.rules` applies them to every change.
import server/private_rows { Private }
import server/saved_state { Tx }
import ../share/air { Stint }
import ../share/minutes { last_mark, Minute }
import ../share/schedule { double_booking }
import ./book
import ./sound_book { has_no_double_booking, has_same_past, is_sound }
import ./state { Booking, Cause, Notice, State }
import ./wall_clock

pub fn guard(before: State, after: State, edit tx: Tx) {
  now = wall_clock.minute_at(tx.now)
  is_within = keeps_within_limits(before, after, now)
  tx.guard_rule("there's always enough air, and no run is too long", is_within)
  tx.guard_rule("no tool or person is booked twice", books_nothing_twice(before, after))
  kept_tools =
    tx.keeps_rule("a booking agrees with its tool", agrees_with_tools(before, after, now))
  proved require kept_tools
  kept_past = tx.keeps_rule("the past isn't rewritten", keeps_the_past(before, after, now))
  proved require kept_past
  is_told = tells_of_losses(before, after, tx.user_id)
  kept_told = tx.keeps_rule("whoever loses time to another is told", is_told)
  proved require kept_told
  kept_true = tx.keeps_rule(
    "a notice is only written when its reader loses time",
    tells_only_of_losses(before, after, tx.user_id),
  )
  proved require kept_true

  // The guards above only test the rows that changed. These are about the whole book, and are
  // proved of every mutation without the guards' help.
  if not tx.skips_proof {
    proved require if is_sound(before, now) { is_sound(after, now) }
    proved require if is_sound(before, now) { has_same_past(before, after, now) }

    // A clock that's set back can leave the book unsound. Even then, a mutation has to give its own
    // refusal, and not leave that to a guard, whose answer is a server error.
    proved require if before.compressor is not none and has_no_double_booking(before) { is_within }
  }
}

// A booking that's added or changed is tested for its own time, which sound_book.stet proves to be
// enough. New figures or a new draw can affect thousands, so then the whole book is tested at once.
fn keeps_within_limits(before: State, after: State, now: Minute) -> Bool {
  compressor = after.compressor else return book.unfinished(after, now).is_empty()
  has_same_draws = after.tools.all_changes(
    before.tools,
    (_, previous, saved) => previous is none or previous?.draw == saved?.draw,
  )
  if after.compressor != before.compressor or not has_same_draws {
    return book.strain_from(after, compressor, now) is none
  }

  after.bookings.all_changes(
    before.bookings,
    (_, _, saved) => fits(after, saved else return true, now),
  )
}

pub fn fits(db: State, booking: Booking, now: Minute) -> Bool {
  compressor = db.compressor else return false
  book.strain_during(db, compressor, booking.stint.span.left_at(now) else return true) is none
}

fn books_nothing_twice(before: State, after: State) -> Bool {
  after.bookings.all_changes(before.bookings, (id, previous, saved) => {
    stint = saved?.stint else return true

    // A new draw changes many bookings, and can't make any of them clash.
    if previous?.stint is some(held) and held == Stint { ..stint, draw: held.draw } { return true }
    book.during(after, stint.span)
      .all(((other_id, other)) => other_id == id or double_booking([other.stint], stint) is none)
  })
}

fn keeps_the_past(before: State, after: State, now: Minute) -> Bool {
  after.bookings.all_changes(before.bookings, (_, previous, saved) => {
    if previous?.stint is some(begun) and begun.span.start <= now {
      kept = saved?.stint else return false
      return (kept.tool_id, kept.draw, kept.span.start)
          == (begun.tool_id, begun.draw, begun.span.start)
        and min(kept.span.end, now + 1) == min(begun.span.end, now + 1)
    }

    span = saved?.stint.span else return true
    last_mark(now) <= span.start and now < span.end
  })
}

fn tells_of_losses(before: State, after: State, user_id: Str) -> Bool {
  after.bookings.all_changes(before.bookings, (id, previous, saved) => {
    held = previous?.stint else return true
    held.preparator_id == user_id
      or saved?.stint.span == held.span
      or (after.notices.get((held.preparator_id, id)) is some(notice)
        and is_about(notice, held, user_id))
  })
}

// A rule can't look inside a notice, so this compares it with each one that would be true.
fn is_about(notice: Private<Notice>, held: Stint, by_id: Str) -> Bool {
  Cause.all.any(
    cause => notice == Private(held.preparator_id, Notice {
      cause,
      by_id,
      tool_id: held.tool_id,
      span: held.span,
    })
  )
}

fn tells_only_of_losses(before: State, after: State, user_id: Str) -> Bool {
  after.notices.all_changes(before.notices, (key, _, written) => {
    if written is none { return true }
    (reader_id, id) = key
    held = before.bookings.get(id)?.stint else return false
    held.preparator_id == reader_id
      and reader_id != user_id
      and after.bookings.get(id)?.stint.span != held.span
  })
}

// A tool is never removed, since past bookings name it.
fn agrees_with_tools(before: State, after: State, now: Minute) -> Bool {
  bookings_agree = after.bookings.all_changes(
    before.bookings,
    (_, _, saved) => agrees(after, saved else return true),
  )
  bookings_agree and after.tools.all_changes(before.tools, (_, _, tool) => {
    tool is not none and all_agree(after, now)
  })
}

pub fn all_agree(db: State, now: Minute) -> Bool {
  book.unfinished(db, now).all(((_, booking)) => agrees(db, booking))
}

pub fn agrees(db: State, booking: Booking) -> Bool {
  tool = db.tools.get(booking.stint.tool_id) else return false
  tool.is_in_service and tool.draw == booking.stint.draw
}
