part of bookings

// Once `held` has been cut down to `kept`, the `rest` of its time isn't in the book. So a change to
// that is judged as a new booking would be, beside `kept` and the other rows.
proof fn rest_is_judged_as_new(
  before: State,
  after: State,
  id: Text,
  held: Stint,
  kept: Stint,
  rest: Stint,
  wanted: Stint,
  now: Minute,
) {
  require has_no_double_booking(before) and before.bookings.row(id)?.stint == held
  require only_saves(before, after, id, kept)
  require kept == Stint { ..held, span: kept.span } and rest == Stint { ..held, span: rest.span }
  require held.span.covers(kept.span) and held.span.covers(rest.span) and kept != rest
  claim has_no_double_booking(after)
  claim if before.compressor is some(compressor) {
    fits = has_room(all_but(book.all_stints(after), rest), wanted, compressor, now)
    fits == has_room(all_but(book.all_stints(after), none), wanted, compressor, now)
      and fits == has_room(all_but(book.all_stints(before), held) + [kept], wanted, compressor, now)
  }

  prove has_no_double_booking(after)

  figures = before.compressor else return
  others_are_the_other_rows(before, id)
  others_are_the_other_rows(after, id)
  is_saved_once(after, kept)
  (stints, others) = (book.all_stints(after), all_but(book.all_stints(before), held))
  prove stints.has(kept)
  prove not others.has(rest) and not others.has(kept)
  prove every stint: Stint {
    others.count_of(stint) == all_but(stints, kept).count_of(stint)
  }

  prove every stint: Stint { stints.count_of(stint) == (others + [kept]).count_of(stint) }
  prove not stints.has(rest)
  same_stints_leave_the_same_room(
    all_but(stints, rest),
    all_but(stints, none),
    wanted,
    figures,
    now,
  )
  same_stints_leave_the_same_room(all_but(stints, rest), others + [kept], wanted, figures, now)
}

proof fn same_stints_leave_the_same_room(
  one: [Stint],
  other: [Stint],
  wanted: Stint,
  compressor: Compressor,
  now: Minute,
) {
  require every stint: Stint { one.count_of(stint) == other.count_of(stint) }
  claim has_room(one, wanted, compressor, now) == has_room(other, wanted, compressor, now)

  time_left = wanted.span.left_at(now) else return
  prove every stint in one + other { one.has(stint) and other.has(stint) }
  reach_is_enough(one + [wanted], other + [wanted], compressor, time_left)
}

// A job's time only changes by the rows that do.
proof fn split_adds_up(
  earlier: [(Text, Booking)],
  rows: [(Text, Booking)],
  whole: (Text, Booking),
  first: (Text, Booking),
  second: (Text, Booking),
) {
  require earlier.all_distinct(row => row.0) and rows.all_distinct(row => row.0)
  require earlier.has(whole) and not earlier.has(first) and not earlier.has(second)
  require rows.has(first) and rows.has(second) and not rows.has(whole) and first != second
  require every row in earlier { row == whole or rows.has(row) }
  require every row in rows { row == first or row == second or earlier.has(row) }
  claim every job_id: Text {
    book.minutes_for(rows + [whole], job_id) == book.minutes_for(earlier + [first, second], job_id)
  }

  prove every row: (Text, Booking) {
    (rows + [whole]).count_of(row) == (earlier + [first, second]).count_of(row)
  } by {
    book.listed_once(rows, row)
    book.listed_once(earlier, row)
  }

  prove is_permutation(rows + [whole], earlier + [first, second])
}
