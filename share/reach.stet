// Nothing reads the whole book to judge one booking. This shows that nothing needs to.
import ./air { air_in_use, Stint }
import ./compressor { Compressor }
import ./limits { is_within_limits, rests_in_time }
import ./minutes { Span }
import ./runs { has_rested, is_unbroken }

// Whether two lists have the same stints near `during`, in any order. Elsewhere they may differ.
pub spec fn agree_near(
  part: [Stint],
  whole: [Stint],
  compressor: Compressor,
  during: Span,
) -> Bool {
  every stint: Stint {
    if compressor.is_near(stint.span, during) { part.count_of(stint) == whole.count_of(stint) }
  }
}

// The stints that are near a time give the same verdict on it as the whole book does.
pub proof fn reach_is_enough(part: [Stint], whole: [Stint], compressor: Compressor, during: Span) {
  require agree_near(part, whole, compressor, during)
  claim is_within_limits(part, compressor, during) == is_within_limits(whole, compressor, during)

  prove every minute in during.start..during.end {
    air_in_use(part, minute) == air_in_use(whole, minute)
  } by {
    draws_the_same(part, whole, minute)
  }

  // A run that's too long in either list shows in the other.
  if rests_in_time(part, compressor, during) { rests_carry_over(part, whole, compressor, during) }
  if rests_in_time(whole, compressor, during) { rests_carry_over(whole, part, compressor, during) }
}

proof fn draws_the_same(part: [Stint], whole: [Stint], minute: Int) {
  require every stint: Stint {
    if stint.span.has(minute) { part.count_of(stint) == whole.count_of(stint) }
  }

  claim air_in_use(part, minute) == air_in_use(whole, minute)

  // Only the stints at work draw air, and both lists have the same ones.
  prove is_permutation(
    part.filter(it => it.span.has(minute)),
    whole.filter(it => it.span.has(minute)),
  )
  prove air_in_use(part, minute) == part.filter(it => it.span.has(minute)).sum(it => it.draw)
  prove air_in_use(whole, minute) == whole.filter(it => it.span.has(minute)).sum(it => it.draw)
}

proof fn rests_carry_over(part: [Stint], whole: [Stint], compressor: Compressor, during: Span) {
  require agree_near(part, whole, compressor, during) and rests_in_time(part, compressor, during)
  claim rests_in_time(whole, compressor, during)

  prove every span: Span {
    if span.overlaps(during) and is_unbroken(whole, compressor.rest, span) {
      span.length() <= compressor.longest_run
    }
  } by {
    long_run_shows(part, whole, compressor, during, span)
  }
}

// Cut a run down to the stints that are near `during`. If anything was cut off, then what's left is
// already too long.
proof fn long_run_shows(
  part: [Stint],
  whole: [Stint],
  compressor: Compressor,
  during: Span,
  run: Span,
) {
  require every stint in whole {
    if compressor.is_near(stint.span, during) { part.has(stint) }
  }

  require rests_in_time(part, compressor, during)
  require run.overlaps(during) and is_unbroken(whole, compressor.rest, run)
  claim run.length() <= compressor.longest_run

  rest = compressor.rest
  from = max(run.start + 1, during.start - compressor.longest_run)
  prove not has_rested(whole, rest, from)
  first = whole.first_where(it => it.span.start < from and from < it.span.end + rest) else return
  until = min(run.end, during.end + compressor.longest_run + rest)
  end = min(run.end, during.end + compressor.longest_run)
  prove not has_rested(whole, rest, until)
  last = whole.first_where(it => it.span.start < until and end <= it.span.end) else return
  prove every minute in first.span.start + 1..last.span.end {
    not has_rested(part, rest, minute)
  } by {
    prove if from <= minute <= until { not has_rested(whole, rest, minute) }
  }

  prove is_unbroken(part, rest, Span { start: first.span.start, end: last.span.end })
}
