// The terms on which a job's sittings are allowed, for the claims to use. The proposal and the
// booking are both held to them.
import time { Date }
import ../share/air { Stint }
import ../share/compressor { Flow }
import ../share/job { Choices, Sitting }
import ../share/minutes { Minute, Span }
import ../share/terms { may_book }
import ./book { all_stints }
import ./state { State }

pub spec fn stint_of(user_id: Str, tool_id: Str, draw: Flow, sitting: Sitting) -> Stint {
  midnight = sitting.day.day_number() * 1440
  span = Span { start: midnight + sitting.from, end: midnight + sitting.until }
  Stint { preparator_id: user_id, tool_id, span, draw }
}

// The whole book, with these sittings counted as booked.
pub spec fn book_with(db: State, user_id: Str, tool_id: Str, sittings: [Sitting]) -> [Stint] {
  tool = db.tools.row(tool_id) else return all_stints(db)
  all_stints(db) + sittings.map(it => stint_of(user_id, tool_id, tool.draw, it))
}

// Whether `next` could be booked like any other booking, once the `earlier` sittings had been.
pub spec fn may_follow(
  db: State,
  user_id: Str,
  tool_id: Str,
  now: Minute,
  earlier: [Sitting],
  next: Sitting,
) -> Bool {
  db.compressor is some(compressor)
    and db.tools.row(tool_id) is some(tool)
    and tool.is_in_service
    and may_book(
      book_with(db, user_id, tool_id, earlier),
      compressor,
      db.hours,
      now,
      stint_of(user_id, tool_id, tool.draw, next),
      none,
    )
}

pub spec fn may_book_all(
  db: State,
  user_id: Str,
  tool_id: Str,
  now: Minute,
  sittings: [Sitting],
) -> Bool {
  every i in 0..sittings.size {
    may_follow(db, user_id, tool_id, now, sittings[..i], sittings[i])
  }
}

pub spec fn minutes_in(sittings: [Sitting]) -> Int { sittings.sum(it => it.until - it.from) }

// Whether a sitting starts after the present minute, and keeps to the days and times that were
// chosen.
pub spec fn is_as_chosen(sitting: Sitting, choices: Choices, first_day: Date, now: Minute) -> Bool {
  now < sitting.day.day_number() * 1440 + sitting.from
    and first_day.day_number() <= sitting.day.day_number()
    and (any weekday in choices.weekdays { Int(weekday) + 1 == sitting.day.weekday() })
    and choices.from <= sitting.from
    and sitting.until <= choices.until
}
