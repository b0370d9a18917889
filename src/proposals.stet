// Proposes the sittings for a job. Nothing is saved.
import calls
import time { Date }
import server/backend { Now, User }
import ../share/air { Stint }
import ../share/compressor { Compressor, Flow }
import ../share/job { Choices, Needed, Sitting, weekday_of }
import ../share/minutes { day_of, last_mark, mark, midnight, Minute, Span }
import ../share/plan { out_of_order }
import ../share/schedule { days_ahead }
import ./book
import ./bookings
import ./first_fit { first_fit }
import ./state { State }
import ./wall_clock

// Gives the sittings in the order that they were found. They may total less than is `needed`.
export query propose(
  user: User,
  db: State,
  moment: Now,
  needed: Needed,
  first_day: Date,
  choices: Choices,
) -> List<Sitting> {
  now = wall_clock.minute_at(moment)
  if not 0 <= time.days_between(day_of(now), first_day) <= days_ahead {
    fail calls.invalid("Choose a day from today to {days_ahead} days ahead.", field: "first_day")
  }

  if choices.until <= choices.from { fail calls.invalid(out_of_order, field: "choices.until") }
  (compressor, draw) = bookings.figures_for(db, choices.tool_id)
  search = Search { preparator_id: user.id, choices, compressor, draw, now }
  earliest = max(midnight(first_day), last_mark(now) + mark)
  var found = List<Sitting>(), left: Int = needed, from = earliest
  while left > 0 {
    // A sitting can't make room before it. But a last, short one may fit a gap that was too small.
    if left < choices.shortest { from = earliest }
    sitting = search.next_sitting(db, found, from, left) else break
    found.push(sitting)
    left -= sitting.length()
    from = sitting.span().end
  }

  found
}

data Search {
  preparator_id: Text,
  choices: Choices,
  compressor: Compressor,
  draw: Flow,
  now: Minute,
}

fn Search.stint(self, span: Span) -> Stint {
  Stint { preparator_id: @preparator_id, tool_id: @choices.tool_id, span, draw: @draw }
}

// Gives the first sitting of up to `left` minutes at or after `from`, with those that have been
// `found` counted as booked.
fn Search.next_sitting(self, db: State, found: [Sitting], from: Minute, left: Int) -> Sitting? {
  for day_number in day_of(from).day_number()..=day_of(@now).day_number() + days_ahead {
    day = Date.from_day_number(day_number)
    start = max(from, midnight(day) + max(@choices.from, db.hours.opens))
    end = midnight(day) + min(@choices.until, db.hours.closes)
    if end <= start or not @choices.weekdays.has(weekday_of(day)) { continue }
    window = Span { start, end }
    reach = @compressor.reach(window)
    others = book.stints_near(db, window, @compressor)
      + found.filter(it => it.span().overlaps(reach)).map(it => @stint(it.span()))
    least = min(@choices.shortest, left)
    if first_fit(others, @compressor, @stint(window), least, left) is some(span) {
      return Sitting { day, from: span.start - midnight(day), until: span.end - midnight(day) }
    }
  }

  none
}
