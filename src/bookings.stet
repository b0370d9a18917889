// Making and changing bookings. Each mutation is one transaction, so of two people who want the
// last of the air, the second is judged with the first one's booking already in the book.
import calls { Edit, Seen }
import server/backend { Tx, User }
import server/private_rows { Private }
import ../share/air { Stint }
import ../share/compressor { Compressor, Flow }
import ../share/minutes { Minute, next_mark, Span }
import ../share/plan { out_of_order, Plan }
import ../share/reach { reach_is_enough }
import ../share/schedule { Schedule }
import ../share/terms { all_but, has_room, may_book, nearby_stints_decide }
import ./access
import ./book
import ./booking_rules
import ./notices { Cause }
import ./sound_book {
  changed_rows_are_enough, has_no_double_booking, is_saved_once, is_sound, only_saves,
  others_are_the_other_rows, part_has_room, saving_with_room, spares_the_compressor,
}
import ./state { Booking, Notice, State }
import ./switch_terms { is_at_work, may_switch, parts_of }
import ./wall_clock

part proofs/bookings

// The stint that a plan asks for, or none if its tool isn't in service or its times are out of
// order.
spec fn asked_for(db: State, user_id: Str, plan: Plan) -> Stint? {
  tool = try db.tools.row(plan.tool_id)
  if not tool.is_in_service or plan.until <= plan.from { return none }
  midnight = plan.day.day_number() * 1440
  span = Span { start: midnight + plan.from, end: midnight + plan.until }
  Stint { preparator_id: user_id, tool_id: plan.tool_id, span, draw: tool.draw }
}

// Whether the terms allow a plan, given every booking that's saved.
spec fn is_allowed(db: State, user_id: Str, now: Minute, plan: Plan, replacing: Stint?) -> Bool {
  db.compressor is some(compressor)
    and asked_for(db, user_id, plan) is some(wanted)
    and may_book(book.all_stints(db), compressor, db.hours, now, wanted, replacing)
}

export mutation reserve(edit db: State, edit tx: Tx, plan: Plan) -> Text {
  spec now = wall_clock.minute_at(old tx.now)
  claim succeeds == is_allowed(old db, old tx.user_id, now, plan, none)
  claim if succeeds {
    db.bookings.row(result)?.stint == asked_for(old db, old tx.user_id, plan)
      and db.bookings.differs_only_at(old db.bookings, result)
  }

  booking = checked_booking(db, tx, plan)
  id = tx.new_id()
  spec stint = booking.stint
  db.bookings.insert(id, booking)
  proof saving_with_room(old db, db, id, stint, now)
  id
}

// In a sound book, this is false of any booking that isn't over. It takes a clock that's set back.
spec fn began_with_another_draw(db: State, held: Stint, now: Minute) -> Bool {
  held.span.start <= now and db.tools.row(held.tool_id)?.draw != held.draw
}

export mutation change(
  user: User,
  edit db: State,
  edit tx: Tx,
  id: Text,
  edited: Edit<Plan>,
) -> Plan {
  spec now = wall_clock.minute_at(old tx.now)
  claim if succeeds {
    (old db).bookings.row(id) is some(held)
      and is_allowed(old db, old tx.user_id, now, result, held.stint)
      and db.bookings.row(id)?.stint == asked_for(old db, old tx.user_id, result)
      and db.bookings.differs_only_at(old db.bookings, id)
  }

  // A change that the terms allow is accepted, unless it conflicts with one that was saved
  // meanwhile, or would alter the air that has been drawn.
  claim if (old db).bookings.row(id) is some(held) and held.stint.preparator_id == user.id {
    if edited.over(Plan(held.stint.tool_id, held.stint.span, held.specimen)) returns wanted {
      succeeds
        == (is_allowed(old db, old tx.user_id, now, wanted, held.stint)
          and not began_with_another_draw(old db, held.stint, now))
    }
  }

  minute = wall_clock.minute_at(tx.now)
  saved = access.booking(db, user, id, :change, minute)
  plan = edited.over(Plan(saved.stint.tool_id, saved.stint.span, saved.specimen))
  booking = checked_booking(db, tx, plan, replacing: saved.stint)
  if saved.stint.span.start <= minute and booking.stint.draw != saved.stint.draw {
    fail calls.invalid("This booking can't be changed. Ask the owner to check the server's clock.")
  }

  spec stint = booking.stint
  db.bookings.put(id, Booking { ..booking, job_id: saved.job_id })
  proof saving_with_room(old db, db, id, stint, now)
  plan
}

// A booking as someone saw it when they chose to end or switch it. If it has moved since, they're
// asked again.
pub data Slot { id: Text, tool_id: Text, span: Span }

fn Slot.new(id: Str, saved: Booking) -> Slot {
  Slot { id, tool_id: saved.stint.tool_id, span: saved.stint.span }
}

export mutation cancel(user: User, edit db: State, edit tx: Tx, seen: Seen<Slot>) {
  (id, now) = (seen.value.id, wall_clock.minute_at(tx.now))
  saved = access.booking(db, user, id, :cancel, now)
  seen.check_unchanged(Slot(id, saved))
  db.bookings.remove(id)
  notices.send(edit db, tx, id, saved, :cancelled)
  proof changed_rows_are_enough(old db, db, now)
}

// Cancels each booking that hasn't begun and that `is_affected`. Only staff may affect another's.
pub fn cancel_coming(edit db: State, tx: Tx, cause: Cause, is_affected: pure fn(Booking) -> Bool) {
  spec minute = wall_clock.minute_at(tx.now)
  claim every id: Text {
    db.bookings.row(id) == unless_cancelled((old db).bookings.row(id), minute, is_affected)
  }

  claim if spares_the_compressor(old db, minute) { spares_the_compressor(db, minute) }
  claim tells_of_each_removal(old db, db, tx.user_id, cause)

  now = wall_clock.minute_at(tx.now)
  unfinished = book.unfinished(db, now)
  for done, (id, saved) in unfinished {
    invariant every other_id: Text {
      held = (old db).bookings.row(other_id)
      db.bookings.row(other_id) == held
        or db.bookings.row(other_id) == unless_cancelled(held, now, is_affected)
    }

    invariant every i in 0..done {
      db.bookings.row(unfinished[i].0) == unless_cancelled(unfinished[i].1, now, is_affected)
    }

    invariant tells_of_each_removal(old db, db, tx.user_id, cause)

    if saved.stint.span.stage(now) is :coming and is_affected(saved) {
      db.bookings.remove(id)
      notices.send(edit db, tx, id, saved, cause)
    }
  }

  proof changed_rows_are_enough(old db, db, now)
}

spec fn unless_cancelled(
  held: Booking?,
  now: Minute,
  is_affected: fn(Booking) -> Bool,
) -> Booking? {
  booking = try held
  if now < booking.stint.span.start and is_affected(booking) { none } else { held }
}

spec fn tells_of_each_removal(before: State, after: State, by_id: Text, cause: Cause) -> Bool {
  every id: Text {
    if before.bookings.row(id)?.stint is some(lost)
        and after.bookings.row(id) is none
        and lost.preparator_id != by_id {
      notice = Notice { cause, by_id, tool_id: lost.tool_id, span: lost.span }
      after.notices.row((lost.preparator_id, id)) == Private(lost.preparator_id, notice)
    }
  }
}

// Ends a booking at the next mark. The time that was worked stays, since the compressor did run.
export mutation finish(user: User, edit db: State, edit tx: Tx, seen: Seen<Slot>) {
  // The clock is never blamed while the book is sound.
  spec minute = wall_clock.minute_at(old tx.now)
  claim if access.booking(old db, user, seen.value.id, :finish, minute) returns held {
    if is_sound(old db, minute) and seen.value == Slot(seen.value.id, held) { succeeds }
  }

  (id, now) = (seen.value.id, wall_clock.minute_at(tx.now))
  saved = access.booking(db, user, id, :finish, now)
  seen.check_unchanged(Slot(id, saved))
  if saved.stint.span.end <= next_mark(now) { return }
  var shortened = saved
  shortened.stint.span.end = next_mark(now)
  spec kept = shortened.stint
  db.bookings.put(id, shortened)
  proof {
    if is_sound(old db, now) {
      part_has_room(old db, id, saved.stint, kept, now)
      saving_with_room(old db, db, id, kept, now)
    }
  }

  check_clock(db, shortened, now, "finished")
  notices.send(edit db, tx, id, saved, :cut_short)
}

// Ends a booking at the next mark, and books the rest of its time with another tool. Gives the new
// booking's id.
export mutation switch_tool(
  user: User,
  edit db: State,
  edit tx: Tx,
  seen: Seen<Slot>,
  tool_id: Text,
) -> Text {
  require user.id == tx.user_id  // The server supplies both, but a claim doesn't know that.

  spec minute = wall_clock.minute_at(old tx.now)
  spec was = (old db).bookings.row(seen.value.id)
  claim if is_sound(old db, minute) {
    succeeds
      == (was is some(held)
        and seen.value == Slot(seen.value.id, held)
        and may_switch(old db, user.id, held, tool_id, minute))
  }

  claim if succeeds {
    was is some(held)
      and parts_of(old db, held, tool_id, minute) is some((first, second))
      and (old db).bookings.row(result) is none
      and db.bookings.row(seen.value.id) == first
      and db.bookings.row(result) == second
      and every other_id: Text {
        other_id == seen.value.id
          or other_id == result
          or db.bookings.row(other_id) == (old db).bookings.row(other_id)
      }
  }

  claim identical(db.jobs, (old db).jobs) and identical(db.notices, (old db).notices)

  // These are the harms. Nobody gains or loses a minute at the bench, and nor does any job.
  claim if succeeds {
    every user_id: Text {
      every at: Minute {
        is_at_work(db, user_id, at) == is_at_work(old db, user_id, at)
      }
    }
  }

  claim if succeeds {
    every job_id: Text {
      book.minutes_for(db.bookings.entries(), job_id)
        == book.minutes_for((old db).bookings.entries(), job_id)
    }
  }

  (id, now) = (seen.value.id, wall_clock.minute_at(tx.now))
  saved = access.booking(db, user, id, :switch_tool, now)
  seen.check_unchanged(Slot(id, saved))
  if access.switch_refusal(db, user, saved, now) is some(reason) { fail calls.forbidden(reason) }
  if tool_id == saved.stint.tool_id { fail calls.invalid("Choose another tool.") }
  spec whole = saved
  var shortened = saved
  shortened.stint.span.end = next_mark(now)
  spec kept = shortened
  db.bookings.put(id, shortened)
  spec midway = db

  // The rest is judged as a change of tool, since that time is held even if the hours have
  // changed.
  rest = Stint { ..saved.stint, span: Span { start: next_mark(now), end: saved.stint.span.end } }
  plan = Plan(tool_id, rest.span, saved.specimen)
  proof {
    if is_sound(old db, now) {
      part_has_room(old db, id, whole.stint, kept.stint, now)
      saving_with_room(old db, db, id, kept.stint, now)
    }

    if has_no_double_booking(old db) and asked_for(db, tx.user_id, plan) is some(wanted) {
      rest_is_judged_as_new(old db, db, id, whole.stint, kept.stint, rest, wanted, now)
    }
  }

  booking = Booking { ..checked_booking(db, tx, plan, replacing: rest), job_id: saved.job_id }
  new_id = tx.new_id()
  spec added = booking
  db.bookings.insert(new_id, booking)
  proof {
    if has_no_double_booking(old db) { saving_with_room(midway, db, new_id, added.stint, now) }
    split_adds_up(
      (old db).bookings.entries(),
      db.bookings.entries(),
      (id, whole),
      (id, kept),
      (new_id, added),
    )
  }

  check_clock(db, shortened, now, "switched")
  new_id
}

// If the clock has been set back, `shortened` may be work that was over when its tool or the
// figures changed.
fn check_clock(db: State, shortened: Booking, now: Minute, done: Str) {
  if not booking_rules.agrees(db, shortened) or not booking_rules.fits(db, shortened, now) {
    fail calls.invalid("This booking can't be {done}. Ask the owner to check the server's clock.")
  }
}

// Gives the compressor and this tool's draw, or fails if the tool can't be booked at all.
pub fn figures_for(db: State, tool_id: Str) -> (Compressor, Flow) {
  compressor =
    db.compressor else fail calls.invalid("The owner hasn't entered the compressor's figures yet.")
  tool = db.tools.get(tool_id) else fail calls.not_found("There's no such tool.")
  if not tool.is_in_service { fail calls.invalid("{tool.name} is out of service.") }
  (compressor, tool.draw)
}

// Gives the caller's booking for this plan, or fails with the reason that they can't have it.
pub fn checked_booking(db: State, tx: Tx, plan: Plan, replacing: Stint? = none) -> Booking {
  claim succeeds == is_allowed(db, tx.user_id, wall_clock.minute_at(tx.now), plan, replacing)
  claim if succeeds { asked_for(db, tx.user_id, plan) == result.stint }
  claim if succeeds { result.specimen == plan.specimen }

  (compressor, draw) = figures_for(db, plan.tool_id)
  span = plan.span() else fail calls.invalid(out_of_order)
  wanted = Stint { preparator_id: tx.user_id, tool_id: plan.tool_id, span, draw }
  schedule = Schedule {
    compressor,
    hours: db.hours,
    now: wall_clock.minute_at(tx.now),
    stints: book.stints_near(db, span, compressor),
  }

  proof nearby_stints_decide(
    schedule.stints,
    book.all_stints(db),
    compressor,
    db.hours,
    schedule.now,
    wanted,
    replacing,
  )
  if schedule.refusal(wanted, replacing) is some(refusal) {
    fail calls.invalid(schedule.explain(refusal))
  }

  Booking { stint: wanted, specimen: plan.specimen }
}
