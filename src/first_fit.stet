// Finds the first room for a sitting in one day. Asking Schedule.refusal about every mark of 90
// crowded days would take seconds, so this joins the runs once and tests each slot's air about
// once.
import ../share/air { air_in_use, peak, Stint }
import ../share/compressor { Compressor }
import ../share/limits { rests_in_time }
import ../share/minutes { mark, Span }
import ../share/runs { are_a_rest_apart, has_rested, is_unbroken, runs }
import ../share/schedule { double_booking }
import ../share/terms { has_room }

part proofs/first_fit

// Gives the earliest part of `window` that has room for `least` minutes, made as long as fits, up
// to `most`. The window says whose it is, and with which tool.
pub fn first_fit(
  others: [Stint],
  compressor: Compressor,
  window: Stint,
  least: Int,
  most: Int,
) -> Span? {
  require 0 < least <= most
  claim if result is some(span) {
    window.span.covers(span)
      and least <= span.length() <= most
      and has_room(others, Stint { ..window, span }, compressor, span.start)
  }

  all_runs = runs(others, compressor.rest)
  var start = window.span.start
  while start + least <= window.span.end {
    invariant window.span.start <= start

    if not leaves_a_rest(all_runs, compressor, Span { start, end: start + least }) {
      start += mark
      continue
    }

    var end = start
    while end + mark <= min(window.span.end, start + most)
        and leaves_a_rest(all_runs, compressor, Span { start, end: end + mark })
        and is_free(others, compressor, Stint {
          ..window,
          span: Span { start: end, end: end + mark },
        }) {
      invariant start <= end <= min(window.span.end, start + most)
      invariant is_free_during(others, compressor, window, start, end)
      invariant if start < end { leaves_a_rest(all_runs, compressor, Span { start, end }) }

      end += mark
    }

    if end - start >= least {
      span = Span { start, end }
      proof free_and_rested_has_room(others, all_runs, compressor, Stint { ..window, span })
      return span
    }

    // The slot at `end` isn't free, so nothing that starts before it could be long enough.
    start = end + mark
  }

  none
}

// Whether the person, the tool and the air are all there.
fn is_free(others: [Stint], compressor: Compressor, wanted: Stint) -> Bool {
  claim result == is_free_during(others, compressor, wanted, wanted.span.start, wanted.span.end)

  double_booking(others, wanted) is none
    and peak(others, wanted.span).draw + wanted.draw <= compressor.supply
}

// Whether the run that `span` would be in is short enough.
fn leaves_a_rest(all_runs: [Span], compressor: Compressor, span: Span) -> Bool {
  joined_run(all_runs, compressor.rest, span).length() <= compressor.longest_run
}

fn joined_run(all_runs: [Span], rest: Int, span: Span) -> Span {
  claim is_joined(all_runs, rest, span, result)

  var joined = span
  for done, run in all_runs {
    invariant is_joined(all_runs[..done], rest, span, joined)

    if span.start < run.end + rest and run.start < span.end + rest {
      joined = Span { start: min(joined.start, run.start), end: max(joined.end, run.end) }
    }
  }

  joined
}
