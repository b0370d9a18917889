// Rules 1 to 6 in NOTES.md, said of the whole saved book. booking_rules.stet has every mutation
// prove that it keeps them, and the lemmas here are for that.
import ../share/air { air_in_use, Stint }
import ../share/compressor { Compressor }
import ../share/limits { is_within_limits, shortening_keeps_limits }
import ../share/minutes { last_mark, Minute, Span }
import ../share/reach { reach_is_enough }
import ../share/runs { is_unbroken, needs_only_its_own_stints }
import ../share/terms { all_but, are_apart, has_room, leaves_the_past }
import ./book { all_stints, stints_in }
import ./state { Booking, State }

part proofs/sound_book

pub spec fn is_sound(db: State, now: Minute) -> Bool {
  spares_the_compressor(db, now) and has_no_double_booking(db) and matches_the_tools(db, now)
}

// From `now` on there's enough air, and no run is too long, counting the part of it that has gone
// by.
pub spec fn spares_the_compressor(db: State, now: Minute) -> Bool {
  compressor = db.compressor else return every id: Text {
    if db.bookings.row(id) is some(booking) { booking.stint.span.end <= now }
  }

  every period: Span {
    if now <= period.start { is_within_limits(all_stints(db), compressor, period) }
  }
}

pub spec fn has_no_double_booking(db: State) -> Bool {
  every id: Text {
    every other_id: Text {
      if id != other_id
          and db.bookings.row(id) is some(one)
          and db.bookings.row(other_id) is some(other) {
        are_apart(one.stint, other.stint)
      }
    }
  }
}

pub spec fn matches_the_tools(db: State, now: Minute) -> Bool {
  every id: Text {
    if db.bookings.row(id)?.stint is some(stint) and now < stint.span.end {
      db.tools.row(stint.tool_id) is some(tool) and tool.is_in_service and tool.draw == stint.draw
    }
  }
}

// Who worked in this minute under this booking's id, with which tool and how much air.
spec fn work_at(db: State, id: Text, minute: Minute) -> (Text, Text, Int)? {
  stint = try db.bookings.row(id)?.stint
  if stint.span.start <= minute < stint.span.end {
    (stint.preparator_id, stint.tool_id, stint.draw)
  } else {
    none
  }
}

// Work that has been done stays as it was, and none is added five or more minutes after its time.
pub spec fn has_same_past(before: State, after: State, now: Minute) -> Bool {
  every id: Text {
    every minute: Minute {
      if minute <= now - 5 or (minute <= now and work_at(before, id, minute) is not none) {
        work_at(after, id, minute) == work_at(before, id, minute)
      }
    }
  }
}

pub proof fn a_new_book_is_sound(now: Minute) { claim is_sound(State {}, now) }

pub proof fn waiting_keeps_it_sound(db: State, now: Minute, later: Minute) {
  require is_sound(db, now) and now <= later
  claim is_sound(db, later)
}

// Whether the limits hold for what's left of this booking's time.
pub spec fn fits_in(db: State, booking: Booking, now: Minute) -> Bool {
  db.compressor is some(compressor)
    and if booking.stint.span.left_at(now) is some(time_left) {
      is_within_limits(all_stints(db), compressor, time_left)
    }
}

// However many bookings a change adds, moves or takes out, it's enough to test the ones that it
// saves.
pub proof fn changed_rows_are_enough(before: State, after: State, now: Minute) {
  require after.compressor == before.compressor
  require every id: Text {
    if after.bookings.row(id) is some(saved) and before.bookings.row(id) != saved {
      now < saved.stint.span.end and fits_in(after, saved, now)
    }
  }

  claim if spares_the_compressor(before, now) { spares_the_compressor(after, now) }

  if not spares_the_compressor(before, now) { return }
  compressor = after.compressor else return
  prove every period: Span {
    if now <= period.start { is_within_limits(all_stints(after), compressor, period) }
  } by {
    new_rows_are_enough(
      before.bookings.entries(),
      after.bookings.entries(),
      compressor,
      now,
      period,
    )
  }
}

// Whether the only difference that matters is that `id` now has this stint.
pub spec fn only_saves(before: State, after: State, id: Text, stint: Stint) -> Bool {
  after.compressor == before.compressor
    and after.bookings.row(id)?.stint == stint
    and every other_id: Text {
      if other_id != id {
        after.bookings.row(other_id) == before.bookings.row(other_id)
      }
    }
}

// A booking that has room among the others can be saved, whether it's new or replaces one.
pub proof fn saving_with_room(before: State, after: State, id: Text, wanted: Stint, now: Minute) {
  require only_saves(before, after, id, wanted)
  require before.compressor is some(compressor)
    and has_room(
      all_but(all_stints(before), before.bookings.row(id)?.stint),
      wanted,
      compressor,
      now,
    )
  claim if is_sound(before, now) {
    spares_the_compressor(after, now) and has_no_double_booking(after)
  }

  claim if has_no_double_booking(before) and after.bookings.row(id) is some(saved) {
    fits_in(after, saved, now)
  }

  if not has_no_double_booking(before) { return }
  figures = before.compressor else return
  time_left = wanted.span.left_at(now) else return
  others = all_but(all_stints(before), before.bookings.row(id)?.stint)
  others_are_the_other_rows(before, id)
  others_are_the_other_rows(after, id)
  prove every stint: Stint {
    others.count_of(stint) == all_but(all_stints(after), wanted).count_of(stint)
  }

  reach_is_enough(others + [wanted], all_stints(after), figures, time_left)
  changed_rows_are_enough(before, after, now)
}

// In a sound book, there's room for any part of a booking that isn't over.
pub proof fn part_has_room(db: State, id: Text, held: Stint, kept: Stint, now: Minute) {
  require is_sound(db, now) and db.bookings.row(id)?.stint == held
  require kept == Stint { ..held, span: kept.span }
    and held.span.covers(kept.span)
    and now < kept.span.end
  claim db.compressor is some(compressor)
    and has_room(all_but(all_stints(db), held), kept, compressor, now)

  figures = db.compressor else return
  time_left = kept.span.left_at(now) else return
  others = all_but(all_stints(db), held)
  others_are_the_other_rows(db, id)
  reach_is_enough(others + [held], all_stints(db), figures, time_left)
  shortening_keeps_limits(others, held, kept, figures, time_left)
}

// Whether no booking has changed, and each new one is this user's, is in time and fits.
pub spec fn only_adds_what_fits(before: State, after: State, user_id: Str, now: Minute) -> Bool {
  (if has_no_double_booking(before) { has_no_double_booking(after) }) and every id: Text {
    after.bookings.row(id) == before.bookings.row(id)
      or (before.bookings.row(id) is none
        and after.bookings.row(id) is some(added)
        and added.stint.preparator_id == user_id
        and last_mark(now) <= added.stint.span.start
        and now < added.stint.span.end
        and before.tools.row(added.stint.tool_id) is some(tool)
        and tool.is_in_service
        and tool.draw == added.stint.draw
        and fits_in(after, added, now))
  }
}

// A booking that has room leaves room for those that were added before it, even in a book that
// isn't sound.
pub proof fn adding_one_more(
  first: State,
  before: State,
  after: State,
  id: Text,
  wanted: Stint,
  now: Minute,
) {
  require only_adds_what_fits(first, before, wanted.preparator_id, now)
  require before.bookings.row(id) is none and only_saves(before, after, id, wanted)
  require leaves_the_past(wanted, none, now)
  require first.tools.row(wanted.tool_id) is some(tool)
    and tool.is_in_service
    and tool.draw == wanted.draw
  require before.compressor is some(compressor)
    and has_room(all_but(all_stints(before), none), wanted, compressor, now)
  claim only_adds_what_fits(first, after, wanted.preparator_id, now)
  claim is_permutation(all_stints(after), all_stints(before) + [wanted])
  claim if after.bookings.row(id) is some(saved) {
    is_permutation(after.bookings.entries(), before.bookings.entries() + [(id, saved)])
  }

  figures = before.compressor else return
  time_left = wanted.span.left_at(now) else return
  added = after.bookings.row(id) else return
  one_more_row(before.bookings.entries(), after.bookings.entries(), (id, added))
  reach_is_enough(
    all_but(all_stints(before), none) + [wanted],
    all_stints(after),
    figures,
    time_left,
  )
  saving_with_room(before, after, id, wanted, now)
  prove every other_id: Text {
    if before.bookings.row(other_id) is some(other) and fits_in(before, other, now) {
      fits_in(after, other, now)
    }
  } by {
    if before.bookings.row(other_id) is some(other)
        and other.stint.span.left_at(now) is some(period) {
      new_rows_are_enough(before.bookings.entries(), after.bookings.entries(), figures, now, period)
    }
  }

  prove if has_no_double_booking(before) { has_no_double_booking(after) }
}
