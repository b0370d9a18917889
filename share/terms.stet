// The terms on which a booking is allowed, written from NOTES.md for the claims to use. They spell
// out their own numbers and sums, so that a slip in schedule.stet can't change them too.
import ./air { Stint }
import ./compressor { Compressor }
import ./limits { is_within_limits, shortening_keeps_limits }
import ./minutes { Minute, Span }
import ./reach { agree_near, reach_is_enough }
import ./schedule { Hours }

// Whether `wanted` may be added to `stints`. For a change, `replacing` is the stint as it is.
pub spec fn may_book(
  stints: [Stint],
  compressor: Compressor,
  hours: Hours,
  now: Minute,
  wanted: Stint,
  replacing: Stint?,
) -> Bool {
  leaves_the_past(wanted, replacing, now)
    and is_soon_enough(wanted.span, now)
    and is_open_or_held(wanted.span, replacing, hours)
    and has_room(all_but(stints, replacing), wanted, compressor, now)
}

pub spec fn all_but(stints: [Stint], left_out: Stint?) -> [Stint] {
  stints.filter(stint => some(stint) != left_out)
}

pub spec fn leaves_the_past(wanted: Stint, replacing: Stint?, now: Minute) -> Bool {
  now < wanted.span.end and match replacing {
    some(begun) if begun.span.start <= now => now < begun.span.end
      and wanted.span.start == begun.span.start
      and wanted.tool_id == begun.tool_id
    else => now.floor_div(5) <= wanted.span.start.floor_div(5)
  }
}

spec fn midnight_before(minute: Int) -> Int { minute.floor_div(1440) * 1440 }

pub spec fn is_soon_enough(span: Span, now: Minute) -> Bool {
  midnight_before(span.start) <= midnight_before(now) + 90 * 1440
}

pub spec fn is_open_or_held(span: Span, replacing: Stint?, hours: Hours) -> Bool {
  day = midnight_before(span.start)
  (day + hours.opens <= span.start and span.end <= day + hours.closes)
    or (replacing is some(held) and held.span.start <= span.start and span.end <= held.span.end)
}

// Whether two stints never need the same tool or the same person at once.
pub spec fn are_apart(one: Stint, other: Stint) -> Bool {
  one.span.end <= other.span.start
    or other.span.end <= one.span.start
    or (one.tool_id != other.tool_id and one.preparator_id != other.preparator_id)
}

pub spec fn has_room(others: [Stint], wanted: Stint, compressor: Compressor, now: Minute) -> Bool {
  (every other in others { are_apart(other, wanted) })
    and now < wanted.span.end
    and is_within_limits(others + [wanted], compressor, Span {
      start: max(wanted.span.start, now),
      end: wanted.span.end,
    })
}

// The stints that are near a booking allow it just when the whole book does.
pub proof fn nearby_stints_decide(
  part: [Stint],
  whole: [Stint],
  compressor: Compressor,
  hours: Hours,
  now: Minute,
  wanted: Stint,
  replacing: Stint?,
) {
  require agree_near(part, whole, compressor, wanted.span)
  claim may_book(part, compressor, hours, now, wanted, replacing)
    == may_book(whole, compressor, hours, now, wanted, replacing)

  time_left = wanted.span.left_at(now) else return
  prove every other in part + whole {
    if not are_apart(other, wanted) { part.has(other) and whole.has(other) }
  }

  reach_is_enough(
    all_but(part, replacing) + [wanted],
    all_but(whole, replacing) + [wanted],
    compressor,
    time_left,
  )
}

// If a new booking is allowed, then so is any part of it that's still to come.
pub proof fn part_may_be_booked(
  stints: [Stint],
  compressor: Compressor,
  hours: Hours,
  now: Minute,
  wanted: Stint,
  part: Span,
) {
  require may_book(stints, compressor, hours, now, wanted, none)
  require wanted.span.covers(part) and now <= wanted.span.start
  claim may_book(stints, compressor, hours, now, Stint { ..wanted, span: part }, none)

  shortening_keeps_limits(
    all_but(stints, none),
    wanted,
    Stint { ..wanted, span: part },
    compressor,
    part,
  )
}
