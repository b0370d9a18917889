part of sound_book

spec fn is_tested(stints: [Stint], stint: Stint, compressor: Compressor, now: Minute) -> Bool {
  stint.span.left_at(now) is some(time_left) and is_within_limits(stints, compressor, time_left)
}

proof fn new_rows_are_enough(
  earlier: [(Text, Booking)],
  rows: [(Text, Booking)],
  compressor: Compressor,
  now: Minute,
  period: Span,
) {
  require earlier.all_distinct(row => row.0) and rows.all_distinct(row => row.0)
  require now <= period.start and is_within_limits(stints_in(earlier), compressor, period)
  require every row in rows {
    earlier.has(row) or is_tested(stints_in(rows), row.1.stint, compressor, now)
  }

  claim is_within_limits(stints_in(rows), compressor, period)

  prove every minute in period.start..period.end {
    air_in_use(stints_in(rows), minute) <= compressor.supply
  } by {
    if every row in rows { earlier.has(row) or not row.1.stint.span.has(minute) } {
      old_rows_draw_no_more(earlier, rows, minute)
    }
  }

  prove every run: Span {
    if run.overlaps(period) and is_unbroken(stints_in(rows), compressor.rest, run) {
      run.length() <= compressor.longest_run
    }
  } by {
    if every row in rows { earlier.has(row) or not row.1.stint.span.overlaps(run) } {
      needs_only_its_own_stints(stints_in(rows), stints_in(earlier), compressor.rest, run)
    }
  }
}

proof fn old_rows_draw_no_more(earlier: [(Text, Booking)], rows: [(Text, Booking)], minute: Int) {
  require rows.all_distinct(row => row.0)
  require every row in rows { earlier.has(row) or not row.1.stint.span.has(minute) }
  claim air_in_use(stints_in(rows), minute) <= air_in_use(stints_in(earlier), minute)
  decreases rows.size

  last = rows.last() else return
  if earlier.find(last) is some(at) {
    old_rows_draw_no_more(earlier.without(at), rows[..rows.size - 1], minute)
  } else {
    old_rows_draw_no_more(earlier, rows[..rows.size - 1], minute)
  }
}

spec fn is_in_another_row(db: State, id: Text, stint: Stint) -> Bool {
  any other_id: Text { other_id != id and db.bookings.row(other_id)?.stint == stint }
}

// Two equal stints would be a double booking. So leaving out a row's stint leaves out just that
// row.
pub proof fn others_are_the_other_rows(db: State, id: Text) {
  require has_no_double_booking(db)

  spec others = all_but(all_stints(db), db.bookings.row(id)?.stint)
  claim every stint: Stint {
    others.count_of(stint) == Int(is_in_another_row(db, id, stint))
  }

  claim every stint in others { is_in_another_row(db, id, stint) }
  claim every other_id: Text {
    if other_id != id and db.bookings.row(other_id) is some(other) { others.has(other.stint) }
  }

  prove every other_id: Text {
    if db.bookings.row(other_id) is some(other) { all_stints(db).has(other.stint) }
  }

  prove every stint: Stint {
    others.count_of(stint) == Int(is_in_another_row(db, id, stint))
  } by {
    is_saved_once(db, stint)
    prove others.has(stint) == is_in_another_row(db, id, stint)
  }
}

pub proof fn is_saved_once(db: State, stint: Stint) {
  require has_no_double_booking(db)
  claim all_stints(db).count_of(stint) == Int(all_stints(db).has(stint))
}

proof fn one_more_row(earlier: [(Text, Booking)], rows: [(Text, Booking)], added: (Text, Booking)) {
  require earlier.all_distinct(row => row.0) and rows.all_distinct(row => row.0)
  require rows.has(added) and not earlier.has(added)
  require every row in earlier { rows.has(row) }
  require every row in rows { row == added or earlier.has(row) }
  claim is_permutation(stints_in(rows), stints_in(earlier) + [added.1.stint])
  claim is_permutation(rows, earlier + [added])

  prove every row: (Text, Booking) { rows.count_of(row) == (earlier + [added]).count_of(row) } by {
    book.listed_once(rows, row)
    book.listed_once(earlier, row)
  }

  prove is_permutation(rows, earlier + [added])
  prove is_permutation(stints_in(rows), stints_in(earlier + [added]))
}
