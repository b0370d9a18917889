// Finds where a tool could still be booked.
import time { Date }
import ../../share/air { Stint }
import ../../share/compressor { Flow }
import ../../share/minutes { last_mark, mark, Span }
import ../../share/runs { alongside_adds_nothing, are_a_rest_apart, is_run, runs }
import ../../share/schedule { Schedule }
import ../../share/terms { may_book, part_may_be_booked }

part proofs/openings

// An opening is `beside_you` where the viewer is already at work, so only someone else can take it.
pub table Kind | label: Str   | effect: Str {
  alongside    | "Alongside"  | "Adds nothing to the run"
  beside_you   | "Beside you" | "Room for someone else beside you"
  longer_run   | "Longer run" | "Makes a run longer"
  own_run      | "Own run"    | "Makes a run of its own"
}

pub data Opening { tool_id: Text, span: Span, kind: Kind }

// Gives the day's openings for one tool, in order. Each can be booked whole, though taking one may
// close another.
pub fn openings(
  schedule: Schedule,
  day: Date,
  tool_id: Str,
  draw: Flow,
  viewer_id: Str,
) -> List<Opening> {
  claim every opening in result {
    opening.tool_id == tool_id and is_on_offer(schedule, day, offered(tool_id, draw, opening.span))
  }

  // None is missed: each minute of any booking that could be made is in an opening.
  claim every span: Span {
    if is_on_offer(schedule, day, offered(tool_id, draw, span)) {
      every minute in span.start..span.end {
        any opening in result { opening.span.has(minute) }
      }
    }
  }

  claim every i in 1..result.size { result[i - 1].span.end <= result[i].span.start }
  claim every opening in result {
    is_as_labelled(schedule, offered(tool_id, draw, opening.span), opening.kind, viewer_id)
  }

  all_runs = runs(schedule.stints, schedule.compressor.rest)
  open_hours = schedule.hours.on(day)
  first = max(open_hours.start, last_mark(schedule.now + mark - 1))
  prove first.floor_mod(5) == 0 and schedule.now <= first

  var found = List<Opening>()
  for start in first..open_hours.end by mark {
    invariant start.floor_mod(5) == 0
    invariant every opening in found {
      opening.tool_id == tool_id
        and opening.span.end <= start
        and is_on_offer(schedule, day, offered(tool_id, draw, opening.span))
    }

    invariant every opening in found {
      opening.kind == kind_of(schedule, all_runs, opening.span, viewer_id)
    }

    invariant every span: Span {
      if span.end <= start
          and span.length() == 5
          and is_on_offer(schedule, day, offered(tool_id, draw, span)) {
        any opening in found { opening.span.covers(span) }
      }
    }

    prove start.floor_div(1440) == day.day_number()
    slot = Span { start, end: start + mark }
    kind = kind_of(schedule, all_runs, slot, viewer_id)
    if found.last() is some(last) and last.span.end == start and last.kind == kind {
      joined = Span { start: last.span.start, end: slot.end }
      if schedule.refusal(newcomer(tool_id, draw, joined)) is none {
        found[found.size - 1].span = joined
        continue
      }
    }

    if schedule.refusal(newcomer(tool_id, draw, slot)) is none {
      found.push(Opening { tool_id, span: slot, kind })
    }
  }

  prove every span: Span {
    if is_on_offer(schedule, day, offered(tool_id, draw, span)) {
      every minute in span.start..span.end {
        any opening in found { opening.span.has(minute) }
      }
    }
  } by {
    slots_are_enough(schedule, day, tool_id, draw, found, span)
  }

  prove every opening in found {
    is_as_labelled(schedule, offered(tool_id, draw, opening.span), opening.kind, viewer_id)
  } by {
    label_is_true(schedule, all_runs, offered(tool_id, draw, opening.span), viewer_id)
  }

  found
}

// The claims don't call `newcomer`, since a slip in that would then change them too.
spec fn offered(tool_id: Str, draw: Flow, span: Span) -> Stint {
  Stint { preparator_id: "", tool_id, span, draw }
}

spec fn is_allowed(schedule: Schedule, wanted: Stint) -> Bool {
  may_book(schedule.stints, schedule.compressor, schedule.hours, schedule.now, wanted, none)
}

// Whether a stint is allowed, and lies between two of this day's marks that haven't gone by.
spec fn is_on_offer(schedule: Schedule, day: Date, wanted: Stint) -> Bool {
  Span { start, end } = wanted.span
  start.floor_div(1440) == day.day_number()
    and start.floor_mod(5) == 0
    and end.floor_mod(5) == 0
    and schedule.now <= start
    and is_allowed(schedule, wanted)
}

// Whether booking `wanted` would have this kind's `effect`. Unless it's beside the viewer, they can
// book it themselves.
spec fn is_as_labelled(schedule: Schedule, wanted: Stint, kind: Kind, viewer_id: Str) -> Bool {
  (before, rest) = (schedule.stints, schedule.compressor.rest)
  after = before + [wanted]
  is_for_viewer = is_allowed(schedule, Stint { ..wanted, preparator_id: viewer_id })
  match kind {
    :beside_you => not is_for_viewer
    :alongside => is_for_viewer
      and every run: Span { is_run(after, rest, run) == is_run(before, rest, run) }
    :longer_run => is_for_viewer
      and any run: Span { is_run(before, rest, run) and not is_run(after, rest, run) }
    :own_run => is_for_viewer
      and every other in before { are_a_rest_apart(other.span, wanted.span, rest) }
  }
}

// A stint for someone who has no bookings yet.
fn newcomer(tool_id: Str, draw: Flow, span: Span) -> Stint {
  Stint { preparator_id: "", tool_id, span, draw }
}

fn kind_of(schedule: Schedule, all_runs: [Span], slot: Span, viewer_id: Str) -> Kind {
  rest = schedule.compressor.rest
  if schedule.stints.any(it => it.preparator_id == viewer_id and it.span.overlaps(slot)) {
    :beside_you
  } else if all_runs.any(run => run.covers(slot)) {
    :alongside
  } else if all_runs.any(run => slot.start < run.end + rest and run.start < slot.end + rest) {
    :longer_run
  } else {
    :own_run
  }
}
