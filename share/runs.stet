// Joins stints into the compressor's runs.
import ./air { Stint }
import ./minutes { Span }

// Whether no air at all was drawn in the `rest` minutes before this one.
pub spec fn has_rested(stints: [Stint], rest: Int, minute: Int) -> Bool {
  every stint in stints {
    stint.span.end + rest <= minute or minute <= stint.span.start
  }
}

// Whether `span` goes from one stint's start to one stint's end with no full rest in between. That
// makes it a run, or a part of one.
pub spec fn is_unbroken(stints: [Stint], rest: Int, span: Span) -> Bool {
  (any stint in stints { stint.span.start == span.start })
    and (any stint in stints { stint.span.end == span.end })
    and every minute in span.start + 1..span.end { not has_rested(stints, rest, minute) }
}

// Whether `span` is a whole run, with a full rest between it and any stint that isn't in it.
pub spec fn is_run(stints: [Stint], rest: Int, span: Span) -> Bool {
  is_unbroken(stints, rest, span) and every stint in stints {
    span.covers(stint.span) or are_a_rest_apart(stint.span, span, rest)
  }
}

pub spec fn are_a_rest_apart(one: Span, other: Span, rest: Int) -> Bool {
  one.end + rest <= other.start or other.end + rest <= one.start
}

// Gives the runs in order. Each includes its short pauses.
pub fn runs(stints: [Stint], rest: Int) -> List<Span> {
  require rest > 0
  claim every run in result { is_run(stints, rest, run) }
  claim every stint in stints {
    any run in result { run.covers(stint.span) }
  }

  claim every j in 0..result.size {
    every i in 0..j { result[i].end + rest <= result[j].start }
  }

  claim every span: Span {
    if is_unbroken(stints, rest, span) {
      any run in result { run.covers(span) }
    }
  }

  in_order = stints.sorted_by(stint => stint.span.start)
  var found = List<Span>()
  for done, next in in_order {
    invariant every i in 0..done {
      any run in found { run.covers(in_order[i].span) }
    }

    invariant every j in 0..found.size {
      every i in 0..j { found[i].end + rest <= found[j].start }
    }

    invariant every i in done..in_order.size {
      every run in found { run.start <= in_order[i].span.start }
    }

    if found.last() is some(run) and next.span.start - run.end < rest {
      found[found.size - 1] = Span { start: run.start, end: max(run.end, next.span.end) }
    } else {
      found.push(next.span)
    }
  }

  // Nothing is drawn in the rest that follows a run, so an unbroken span can't reach past it.
  prove every run in found {
    every stint in stints {
      stint.span.end <= run.end or run.end + rest <= stint.span.start
    }
  }

  prove every span: Span {
    if is_unbroken(stints, rest, span) {
      any run in found { run.covers(span) }
    }
  } by {
    lies_in_one_run(stints, rest, found, span)
  }

  found
}

proof fn lies_in_one_run(stints: [Stint], rest: Int, found: [Span], span: Span) {
  require rest > 0
  require every stint in stints {
    any run in found { run.covers(stint.span) }
  }

  require every run in found {
    every stint in stints {
      stint.span.end <= run.end or run.end + rest <= stint.span.start
    }
  }

  claim if is_unbroken(stints, rest, span) {
    any run in found { run.covers(span) }
  }

  if not is_unbroken(stints, rest, span) { return }
  first = found.first_where(run => run.has(span.start)) else return
  prove has_rested(stints, rest, first.end + rest)
}

// An unbroken span is just as unbroken in any other list that has the stints in it.
pub proof fn needs_only_its_own_stints(stints: [Stint], others: [Stint], rest: Int, span: Span) {
  require rest > 0 and is_unbroken(stints, rest, span)
  require every stint in stints { others.has(stint) or not stint.span.overlaps(span) }
  claim is_unbroken(others, rest, span)
}

// A stint that lies inside a run leaves every run as it was.
pub proof fn alongside_adds_nothing(stints: [Stint], added: Stint, rest: Int, run: Span) {
  require rest > 0 and is_run(stints, rest, run) and run.covers(added.span)
  claim every span: Span {
    is_run(stints + [added], rest, span) == is_run(stints, rest, span)
  }

  // Its own run stays, and before or after, every other run is a full rest away from that one.
  prove is_run(stints + [added], rest, run)
  prove every span: Span {
    if is_run(stints, rest, span) { is_run(stints + [added], rest, span) }
  } by {
    runs_are_apart(stints, rest, run, span)
  }

  prove every span: Span {
    if is_run(stints + [added], rest, span) { is_run(stints, rest, span) }
  } by {
    runs_are_apart(stints + [added], rest, run, span)
  }
}

pub proof fn runs_are_apart(stints: [Stint], rest: Int, one: Span, other: Span) {
  require rest > 0 and is_run(stints, rest, one) and is_run(stints, rest, other)
  claim one == other or are_a_rest_apart(one, other, rest)

  prove has_rested(stints, rest, one.start) and has_rested(stints, rest, other.start)
  prove has_rested(stints, rest, one.end + rest) and has_rested(stints, rest, other.end + rest)
}
