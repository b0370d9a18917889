// Joins stints into the compressor's runs.
import ./air { Stint }
import ./minutes { Span }

// Whether no air at all was drawn in the `rest` minutes before this one.
pub spec fn has_rested(stints: [Stint], rest: Int, minute: Int) -> Bool {
  every stint in stints {
    stint.span.end + rest <= minute or minute <= stint.span.start
  }
}

// Whether `span` goes from one stint's start to one stint's end with no full rest in between. That
// makes it a run, or a part of one.
pub spec fn is_unbroken(stints: [Stint], rest: Int, span: Span) -> Bool {
  (any stint in stints { stint.span.start == span.start })
    and (any stint in stints { stint.span.end == span.end })
    and every minute in span.start + 1..span.end { not has_rested(stints, rest, minute) }
}

// Gives the runs in order. Each includes its short pauses.
pub fn runs(stints: [Stint], rest: Int) -> List<Span> {
  require rest > 0
  claim every run in result { is_unbroken(stints, rest, run) }
  claim every stint in stints {
    any run in result { run.covers(stint.span) }
  }

  claim every j in 0..result.size {
    every i in 0..j { result[i].end + rest <= result[j].start }
  }

  claim every span: Span {
    if is_unbroken(stints, rest, span) {
      any run in result { run.covers(span) }
    }
  }

  in_order = stints.sorted_by(stint => stint.span.start)
  var found = List<Span>()
  for done, next in in_order {
    invariant every i in 0..done {
      any run in found { run.covers(in_order[i].span) }
    }

    invariant every j in 0..found.size {
      every i in 0..j { found[i].end + rest <= found[j].start }
    }

    invariant every i in done..in_order.size {
      every run in found { run.start <= in_order[i].span.start }
    }

    if found.last() is some(run) and next.span.start - run.end < rest {
      found[found.size - 1] = Span { start: run.start, end: max(run.end, next.span.end) }
    } else {
      found.push(next.span)
    }
  }

  // Nothing is drawn in the rest that follows a run, so an unbroken span can't reach past it.
  prove every run in found {
    every stint in stints {
      stint.span.end <= run.end or run.end + rest <= stint.span.start
    }
  }

  prove every span: Span {
    if is_unbroken(stints, rest, span) {
      any run in found { run.covers(span) }
    }
  } by {
    lies_in_one_run(stints, rest, found, span)
  }

  found
}

proof fn lies_in_one_run(stints: [Stint], rest: Int, found: [Span], span: Span) {
  require rest > 0
  require every stint in stints {
    any run in found { run.covers(stint.span) }
  }

  require every run in found {
    every stint in stints {
      stint.span.end <= run.end or run.end + rest <= stint.span.start
    }
  }

  claim if is_unbroken(stints, rest, span) {
    any run in found { run.covers(span) }
  }

  if not is_unbroken(stints, rest, span) { return }
  first = found.first_where(run => run.has(span.start)) else return
  prove has_rested(stints, rest, first.end + rest)
}
