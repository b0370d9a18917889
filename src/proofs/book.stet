part of book

// If every row with this stint was found, and none twice, then it's counted as often as it's saved.
proof fn counts_alike(found: [(Text, Booking)], rows: [(Text, Booking)], stint: Stint) {
  require found.all_distinct(row => row.0) and rows.all_distinct(row => row.0)
  require every row in found { rows.has(row) }
  require every row in rows {
    if row.1.stint == stint { found.has(row) }
  }

  claim stints_in(found).count_of(stint) == stints_in(rows).count_of(stint)

  among_found = found.filter(row => row.1.stint == stint)
  among_rows = rows.filter(row => row.1.stint == stint)
  prove every row in among_found + among_rows {
    among_found.count_of(row) == among_rows.count_of(row)
  } by {
    // Both lists have this row, and neither has it twice.
    listed_once(found, row)
    listed_once(rows, row)
    prove row.1.stint == stint
    prove found.count_of(row) == rows.count_of(row)
  }

  prove is_permutation(among_found, among_rows)
  counts_its_rows(found, stint)
  counts_its_rows(rows, stint)
}

proof fn counts_its_rows(rows: [(Text, Booking)], stint: Stint) {
  claim stints_in(rows).count_of(stint) == rows.filter(row => row.1.stint == stint).size
}

pub proof fn listed_once(rows: [(Text, Booking)], row: (Text, Booking)) {
  require rows.all_distinct(it => it.0)
  claim rows.count_of(row) == Int(rows.has(row))
}

// If every row of a job was found, and none twice, then its time adds up as it does in the book.
proof fn adds_up_alike(found: [(Text, Booking)], rows: [(Text, Booking)], job_id: Text) {
  require found.all_distinct(row => row.0) and rows.all_distinct(row => row.0)
  require every row in found { rows.has(row) and row.1.job_id == job_id }
  require every row in rows {
    if row.1.job_id == job_id { found.has(row) }
  }

  claim found.sum(row => row.1.stint.span.length()) == minutes_for(rows, job_id)

  in_job = rows.filter(row => row.1.job_id == job_id)
  prove every row in found + in_job { found.count_of(row) == in_job.count_of(row) } by {
    listed_once(found, row)
    listed_once(rows, row)
  }

  prove is_permutation(found, in_job)
  prove minutes_for(rows, job_id) == in_job.sum(row => row.1.stint.span.length())
}
