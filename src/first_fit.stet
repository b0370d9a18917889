// Finds the first room for a sitting in one day. Asking Schedule.refusal about every mark of 90
// crowded days would take seconds, so this joins the runs once and tests each slot's air about
// once.
import ../share/air { peak, Stint }
import ../share/compressor { Compressor }
import ../share/minutes { mark, Span }
import ../share/runs { runs }
import ../share/schedule { double_booking }

// Gives the earliest part of `window` that has room for `least` minutes, made as long as fits, up
// to `most`. The window says whose it is, and with which tool.
pub fn first_fit(
  others: [Stint],
  compressor: Compressor,
  window: Stint,
  least: Int,
  most: Int,
) -> Span? {
  require 0 < least <= most

  all_runs = runs(others, compressor.rest)
  var start = window.span.start
  while start + least <= window.span.end {
    if not leaves_a_rest(all_runs, compressor, Span { start, end: start + least }) {
      start += mark
      continue
    }

    var end = start
    while end + mark <= min(window.span.end, start + most)
        and leaves_a_rest(all_runs, compressor, Span { start, end: end + mark })
        and is_free(others, compressor, Stint {
          ..window,
          span: Span { start: end, end: end + mark },
        }) {
      end += mark
    }

    if end - start >= least { return Span { start, end } }

    // The slot at `end` isn't free, so nothing that starts before it could be long enough.
    start = end + mark
  }

  none
}

// Whether the person, the tool and the air are all there.
fn is_free(others: [Stint], compressor: Compressor, wanted: Stint) -> Bool {
  double_booking(others, wanted) is none
    and peak(others, wanted.span).draw + wanted.draw <= compressor.supply
}

// Whether the run that `span` would be in is short enough.
fn leaves_a_rest(all_runs: [Span], compressor: Compressor, span: Span) -> Bool {
  var joined = span
  for run in all_runs {
    if span.start < run.end + compressor.rest and run.start < span.end + compressor.rest {
      joined = Span { start: min(joined.start, run.start), end: max(joined.end, run.end) }
    }
  }

  joined.length() <= compressor.longest_run
}
