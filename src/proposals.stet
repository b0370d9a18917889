// Proposes the sittings for a job. Nothing is saved.
import calls
import time { Date }
import server/backend { Now, User }
import ../share/air { Stint }
import ../share/compressor { Compressor, Flow }
import ../share/job { Choices, Needed, Sitting, weekday_of }
import ../share/minutes { day_of, last_mark, mark, midnight, Minute, Span }
import ../share/plan { out_of_order }
import ../share/reach { agree_near }
import ../share/schedule { days_ahead }
import ../share/terms { has_room, may_book, nearby_stints_decide }
import ./book
import ./bookings
import ./first_fit { first_fit }
import ./job_terms { book_with, is_as_chosen, may_book_all, may_follow, minutes_in, stint_of }
import ./state { State }
import ./wall_clock

part proofs/proposals

// Gives the sittings in the order that they were found. They may total less than is `needed`.
export query propose(
  user: User,
  db: State,
  moment: Now,
  needed: Needed,
  first_day: Date,
  choices: Choices,
) -> List<Sitting> {
  spec minute = wall_clock.minute_at(moment)
  claim if succeeds {
    may_book_all(db, user.id, choices.tool_id, minute, result) and minutes_in(result) <= needed
  }

  claim if succeeds {
    every sitting in result { is_as_chosen(sitting, choices, first_day, minute) }
  }

  // Only a last sitting that finishes the job is shorter than was chosen.
  claim if succeeds {
    every i in 0..result.size {
      result[i].until - result[i].from >= choices.shortest
        or (i == result.size - 1 and minutes_in(result) == needed)
    }
  }

  now = wall_clock.minute_at(moment)
  if not 0 <= time.days_between(day_of(now), first_day) <= days_ahead {
    fail calls.invalid("Choose a day from today to {days_ahead} days ahead.", field: "first_day")
  }

  if choices.until <= choices.from { fail calls.invalid(out_of_order, field: "choices.until") }
  (compressor, draw) = bookings.figures_for(db, choices.tool_id)
  search = Search { preparator_id: user.id, choices, compressor, draw, now }
  earliest = max(midnight(first_day), last_mark(now) + mark)
  var found = List<Sitting>(), left: Int = needed, from = earliest
  while left > 0 {
    invariant earliest <= from and 0 <= left and left == needed - minutes_in(found)
    invariant may_book_all(db, user.id, choices.tool_id, now, found)
    invariant every sitting in found { is_as_chosen(sitting, choices, first_day, now) }
    invariant every i in 0..found.size {
      found[i].until - found[i].from >= choices.shortest or (i == found.size - 1 and left == 0)
    }

    // A sitting can't make room before it. But a last, short one may fit a gap that was too small.
    if left < choices.shortest { from = earliest }
    sitting = search.next_sitting(db, found, from, left) else break
    found.push(sitting)
    left -= sitting.length()
    from = sitting.span().end
  }

  found
}

data Search {
  preparator_id: Text,
  choices: Choices,
  compressor: Compressor,
  draw: Flow,
  now: Minute,
}

fn Search.stint(self, span: Span) -> Stint {
  Stint { preparator_id: @preparator_id, tool_id: @choices.tool_id, span, draw: @draw }
}

// Gives the first sitting of up to `left` minutes at or after `from`, with those that have been
// `found` counted as booked.
fn Search.next_sitting(self, db: State, found: [Sitting], from: Minute, left: Int) -> Sitting? {
  require @now < from and 0 < left
  proved require is_for(self, db)
  claim if result is some(next) {
    may_follow(db, @preparator_id, @choices.tool_id, @now, found, next)
      and from <= next.span().start
      and min(@choices.shortest, left) <= next.until - next.from <= left
      and @choices.from <= next.from
      and next.until <= @choices.until
      and @choices.weekdays.has(weekday_of(next.day))
  }

  for day_number in day_of(from).day_number()..=day_of(@now).day_number() + days_ahead {
    day = Date.from_day_number(day_number)
    start = max(from, midnight(day) + max(@choices.from, db.hours.opens))
    end = midnight(day) + min(@choices.until, db.hours.closes)
    if end <= start or not @choices.weekdays.has(weekday_of(day)) { continue }
    window = Span { start, end }
    others = @stints_near(db, found, window)
    least = min(@choices.shortest, left)
    if first_fit(others, @compressor, @stint(window), least, left) is some(span) {
      next = Sitting { day, from: span.start - midnight(day), until: span.end - midnight(day) }
      proof room_nearby_is_enough(self, db, found, others, window, next)
      return next
    }
  }

  none
}

fn Search.stints_near(self, db: State, found: [Sitting], window: Span) -> List<Stint> {
  proved require is_for(self, db)
  claim agree_near(
    result,
    book_with(db, @preparator_id, @choices.tool_id, found),
    @compressor,
    window,
  )

  reach = @compressor.reach(window)
  proof picks_the_near_ones(self, found, window, reach)
  book.stints_near(db, window, @compressor)
    + found.filter(it => it.span().overlaps(reach)).map(it => @stint(it.span()))
}
