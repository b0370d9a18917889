// The compressor's two limits: the air that it supplies, and how long it can run.
import ./air { air_in_use, peak, Peak, Stint }
import ./compressor { Compressor }
import ./minutes { length_text, Span, time_text }
import ./runs { is_unbroken, runs }

pub spec fn has_enough_air(stints: [Stint], compressor: Compressor, during: Span) -> Bool {
  every minute in during.start..during.end { air_in_use(stints, minute) <= compressor.supply }
}

pub spec fn rests_in_time(stints: [Stint], compressor: Compressor, during: Span) -> Bool {
  every span: Span {
    if span.overlaps(during) and is_unbroken(stints, compressor.rest, span) {
      span.end - span.start <= compressor.longest_run
    }
  }
}

pub spec fn is_within_limits(stints: [Stint], compressor: Compressor, during: Span) -> Bool {
  has_enough_air(stints, compressor, during) and rests_in_time(stints, compressor, during)
}

pub type Strain = short_of_air(Peak) | run_too_long(Span)

pub fn Strain.span(self) -> Span {
  match self {
    :short_of_air(highest) => Span { start: highest.at, end: highest.at + 1 }
    :run_too_long(run) => run
  }
}

// Says how `stints` would ask too much of the compressor at some time in `during`, if they would.
pub fn strain(stints: [Stint], compressor: Compressor, during: Span) -> Strain? {
  claim (result is none) == is_within_limits(stints, compressor, during)

  highest = peak(stints, during)
  if highest.draw > compressor.supply { return :short_of_air(highest) }
  too_long = runs(stints, compressor.rest)
    .first_where(run => run.overlaps(during) and run.length() > compressor.longest_run)
  :run_too_long(try too_long)
}

pub fn Strain.explain(self, compressor: Compressor) -> Text {
  Compressor { supply, longest_run, rest } = compressor
  match self {
    :short_of_air(highest) => "There isn't enough air. At {time_text(highest.at)} the tools would draw {highest.draw} L/min, "
      + "and the supply is {supply}."
    :run_too_long(run) =>
      "The compressor would run {run.text()} without its {length_text(rest)} rest. "
        + "That's {length_text(run.length())}, and its limit is {length_text(longest_run)}."
  }
}

// A new stint is only tested for what's left of its own time. This shows that it can't do harm at
// any other time in a `period` that begins now.
pub proof fn adding_keeps_limits(
  stints: [Stint],
  added: Stint,
  compressor: Compressor,
  period: Span,
) {
  require is_within_limits(stints, compressor, period)
  require added.span.left_at(period.start) is some(time_left)
    and is_within_limits(stints + [added], compressor, time_left)
  claim is_within_limits(stints + [added], compressor, period)
}

// Nothing is tested when a stint is taken out. This shows that nothing needs to be.
pub proof fn removing_keeps_limits(
  earlier: [Stint],
  removed: Stint,
  later: [Stint],
  compressor: Compressor,
  period: Span,
) {
  require is_within_limits(earlier + [removed] + later, compressor, period)
  claim is_within_limits(earlier + later, compressor, period)
}

// Nor does anything need to be tested when a stint gives up some of its time.
pub proof fn shortening_keeps_limits(
  others: [Stint],
  held: Stint,
  kept: Stint,
  compressor: Compressor,
  period: Span,
) {
  require held.span.covers(kept.span) and kept.draw == held.draw
  require is_within_limits(others + [held], compressor, period)
  claim is_within_limits(others + [kept], compressor, period)

  prove every run: Span {
    if run.overlaps(period) and is_unbroken(others + [kept], compressor.rest, run) {
      run.length() <= compressor.longest_run
    }
  } by {
    longer = Span {
      start: if run.start == kept.span.start { held.span.start } else { run.start },
      end: if run.end == kept.span.end { held.span.end } else { run.end },
    }

    prove is_unbroken(others + [held], compressor.rest, longer)
  }
}

// This is the harm that the limit on runs is there to prevent, put without any talk of runs: the
// compressor never works for longer than its limit without stopping.
pub proof fn never_works_too_long(stints: [Stint], compressor: Compressor, working: Span) {
  require is_within_limits(stints, compressor, working)
  require every minute in working.start..working.end {
    any stint in stints { stint.span.has(minute) }
  }

  claim working.length() <= compressor.longest_run

  first = stints.first_where(stint => stint.span.has(working.start)) else return
  last = stints.first_where(stint => stint.span.has(working.end - 1)) else return
  prove is_unbroken(stints, compressor.rest, Span { start: first.span.start, end: last.span.end })
}
