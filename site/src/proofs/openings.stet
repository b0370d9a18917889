part of openings

// Only single slots are tried, but each slot of a longer booking could be booked by itself.
proof fn slots_are_enough(
  schedule: Schedule,
  day: Date,
  tool_id: Str,
  draw: Flow,
  found: [Opening],
  span: Span,
) {
  require is_on_offer(schedule, day, offered(tool_id, draw, span))
  require every slot: Span {
    if slot.length() == 5 and is_on_offer(schedule, day, offered(tool_id, draw, slot)) {
      any opening in found { opening.span.covers(slot) }
    }
  }

  claim every minute in span.start..span.end {
    any opening in found { opening.span.has(minute) }
  }

  prove every minute in span.start..span.end {
    any opening in found { opening.span.has(minute) }
  } by {
    slot = Span { start: minute.floor_div(5) * 5, end: minute.floor_div(5) * 5 + 5 }
    part_may_be_booked(
      schedule.stints,
      schedule.compressor,
      schedule.hours,
      schedule.now,
      offered(tool_id, draw, span),
      slot,
    )
  }
}

proof fn label_is_true(schedule: Schedule, all_runs: [Span], wanted: Stint, viewer_id: Str) {
  require is_allowed(schedule, wanted)
  require every run in all_runs { is_run(schedule.stints, schedule.compressor.rest, run) }
  require every stint in schedule.stints {
    any run in all_runs { run.covers(stint.span) }
  }

  claim is_as_labelled(
    schedule,
    wanted,
    kind_of(schedule, all_runs, wanted.span, viewer_id),
    viewer_id,
  )

  if all_runs.first_where(run => run.covers(wanted.span)) is some(run) {
    alongside_adds_nothing(schedule.stints, wanted, schedule.compressor.rest, run)
  }
}
