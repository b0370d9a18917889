part of first_fit

// Whether nobody has this stint's person or tool from `start` to `end`, and there's air for it.
spec fn is_free_during(
  others: [Stint],
  compressor: Compressor,
  wanted: Stint,
  start: Int,
  end: Int,
) -> Bool {
  (every minute in start..end {
    air_in_use(others, minute) + wanted.draw <= compressor.supply
  })
    and every other in others {
      max(other.span.start, start) >= min(other.span.end, end)
        or (other.tool_id != wanted.tool_id and other.preparator_id != wanted.preparator_id)
    }
}

// Whether `joined` is `span` together with each run that's less than a rest from it.
spec fn is_joined(all_runs: [Span], rest: Int, span: Span, joined: Span) -> Bool {
  joined.covers(span)
    and (every run in all_runs { are_a_rest_apart(run, span, rest) or joined.covers(run) })
    and (joined.start == span.start or any run in all_runs {
      run.start == joined.start and not are_a_rest_apart(run, span, rest)
    })
    and (joined.end == span.end or any run in all_runs {
      run.end == joined.end and not are_a_rest_apart(run, span, rest)
    })
}

proof fn free_and_rested_has_room(
  others: [Stint],
  all_runs: [Span],
  compressor: Compressor,
  wanted: Stint,
) {
  require every stint in others {
    any run in all_runs { run.covers(stint.span) }
  }

  require every j in 0..all_runs.size {
    every i in 0..j { all_runs[i].end + compressor.rest <= all_runs[j].start }
  }

  require is_free_during(others, compressor, wanted, wanted.span.start, wanted.span.end)
  require leaves_a_rest(all_runs, compressor, wanted.span)
  claim has_room(others, wanted, compressor, wanted.span.start)

  rest = compressor.rest
  joined = joined_run(all_runs, rest, wanted.span)
  prove every one in all_runs {
    every other in all_runs { one == other or are_a_rest_apart(one, other, rest) }
  }

  prove every run in all_runs { joined.covers(run) or are_a_rest_apart(run, joined, rest) }
  prove every stint in others + [wanted] {
    joined.covers(stint.span) or are_a_rest_apart(stint.span, joined, rest)
  }

  // There's a full rest on each side of the joined run, so no unbroken span can reach past it.
  prove has_rested(others + [wanted], rest, joined.start)
    and has_rested(others + [wanted], rest, joined.end + rest)
  prove every span: Span {
    if span.overlaps(wanted.span) and is_unbroken(others + [wanted], rest, span) {
      joined.covers(span)
    }
  }

  prove rests_in_time(others + [wanted], compressor, wanted.span)
}
