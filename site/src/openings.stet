// Finds where a tool could still be booked.
import time { Date }
import ../../share/air { Stint }
import ../../share/compressor { Flow }
import ../../share/minutes { last_mark, mark, Span }
import ../../share/runs { runs }
import ../../share/schedule { Schedule }

// An opening is `beside_you` where the viewer is already at work, so only someone else can take it.
pub table Kind | label: Str   | effect: Str {
  alongside    | "Alongside"  | "Adds nothing to the run"
  beside_you   | "Beside you" | "Room for someone else beside you"
  longer_run   | "Longer run" | "Makes a run longer"
  own_run      | "Own run"    | "Makes a run of its own"
}

pub data Opening { tool_id: Text, span: Span, kind: Kind }

// Gives the day's openings for one tool, in order. Each can be booked whole, though taking one may
// close another.
pub fn openings(
  schedule: Schedule,
  day: Date,
  tool_id: Str,
  draw: Flow,
  viewer_id: Str,
) -> List<Opening> {
  claim every opening in result {
    schedule.refusal(newcomer(tool_id, draw, opening.span)) is none
  }

  all_runs = runs(schedule.stints, schedule.compressor.rest)
  open_hours = schedule.hours.on(day)
  first = max(open_hours.start, last_mark(schedule.now + mark - 1))
  var found = List<Opening>()
  for start in first..open_hours.end by mark {
    slot = Span { start, end: start + mark }
    kind = kind_of(schedule, all_runs, slot, viewer_id)
    if found.last() is some(last) and last.span.end == start and last.kind == kind {
      joined = Span { start: last.span.start, end: slot.end }
      if schedule.refusal(newcomer(tool_id, draw, joined)) is none {
        found[found.size - 1].span = joined
        continue
      }
    }

    if schedule.refusal(newcomer(tool_id, draw, slot)) is none {
      found.push(Opening { tool_id, span: slot, kind })
    }
  }

  found
}

// A stint for someone who has no bookings yet.
fn newcomer(tool_id: Str, draw: Flow, span: Span) -> Stint {
  Stint { preparator_id: "", tool_id, span, draw }
}

fn kind_of(schedule: Schedule, all_runs: [Span], slot: Span, viewer_id: Str) -> Kind {
  rest = schedule.compressor.rest
  if schedule.stints.any(it => it.preparator_id == viewer_id and it.span.overlaps(slot)) {
    :beside_you
  } else if all_runs.any(run => run.covers(slot)) {
    :alongside
  } else if all_runs.any(run => slot.start < run.end + rest and run.start < slot.end + rest) {
    :longer_run
  } else {
    :own_run
  }
}
