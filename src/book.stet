// Finds the saved bookings that a question is about.
import ../share/air { Stint }
import ../share/compressor { Compressor }
import ../share/limits { is_within_limits, strain, Strain }
import ../share/minutes { day_length, Minute, Span }
import ../share/reach { agree_near, reach_is_enough }
import ./state { Booking, State }

part proofs/book

// What the claims mean by the whole book.
pub spec fn all_stints(db: State) -> [Stint] { stints_in(db.bookings.entries()) }

pub spec fn stints_in(rows: [(Text, Booking)]) -> [Stint] {
  rows.map(((_, booking)) => booking.stint)
}

// Gives the bookings that overlap `span`, with their ids.
pub fn during(db: State, span: Span) -> List<(Text, Booking)> {
  claim every (id, booking) in result {
    db.bookings.row(id) == booking and booking.stint.span.overlaps(span)
  }

  claim every id: Text {
    if db.bookings.row(id) is some(booking) and booking.stint.span.overlaps(span) {
      result.has((id, booking))
    }
  }

  claim every stint: Stint {
    if stint.span.overlaps(span) {
      stints_in(result).count_of(stint) == all_stints(db).count_of(stint)
    }
  }

  ending_nearby = db.bookings.all_by(it => it.end).from(span.start).before(span.end + day_length)

  // The store doesn't claim that an index gives each row only once, and a Map does.
  var found = ending_nearby.to_map().into_list()
  found.retain(((_, booking)) => booking.stint.span.overlaps(span))

  prove every id: Text {
    if db.bookings.row(id) is some(booking) and booking.stint.span.overlaps(span) {
      found.has((id, booking))
    }
  }

  prove found.all_distinct(row => row.0)
  prove db.bookings.entries().all_distinct(row => row.0)
  prove every (id, booking) in found { db.bookings.row(id) == booking }
  prove every row in found { db.bookings.entries().has(row) }
  prove every stint: Stint {
    if stint.span.overlaps(span) {
      stints_in(found).count_of(stint) == all_stints(db).count_of(stint)
    }
  } by {
    counts_alike(found, db.bookings.entries(), stint)
  }

  found
}

// Gives the bookings that are under way or still to come, with their ids, in the order they end.
pub fn unfinished(db: State, now: Minute) -> List<(Text, Booking)> {
  claim every (id, booking) in result {
    db.bookings.row(id) == booking and now < booking.stint.span.end
  }

  claim every id: Text {
    if db.bookings.row(id) is some(booking) and now < booking.stint.span.end {
      result.has((id, booking))
    }
  }

  db.bookings.all_by(it => it.end).from(now + 1).to_list()
}

// Gives a job's sittings, with their ids.
pub fn sittings_of(db: State, job_id: Text) -> List<(Text, Booking)> {
  claim result.all_distinct(row => row.0)
  claim every (id, booking) in result {
    db.bookings.row(id) == booking and booking.job_id == job_id
  }

  claim every id: Text {
    if db.bookings.row(id) is some(booking) and booking.job_id == job_id {
      result.has((id, booking))
    }
  }

  db.bookings.all_with_key(it => it.job, job_id).to_list()
}

// Gives the minutes in all of a job's sittings, whether or not they've been worked.
pub fn time_in_job(db: State, job_id: Text) -> Int {
  claim result == minutes_for(db.bookings.entries(), job_id)

  found = sittings_of(db, job_id)
  proof adds_up_alike(found, db.bookings.entries(), job_id)
  found.sum(((_, booking)) => booking.stint.span.length())
}

// What the claims mean by a job's time.
pub spec fn minutes_for(rows: [(Text, Booking)], job_id: Text) -> Int {
  rows.sum(row => if row.1.job_id == job_id {
    row.1.stint.span.end - row.1.stint.span.start
  } else {
    0
  })
}

pub fn coming_in_job(db: State, job_id: Str, now: Minute) -> Int {
  sittings_of(db, job_id).count(((_, booking)) => booking.stint.span.stage(now) is :coming)
}

pub fn stints_near(db: State, span: Span, compressor: Compressor) -> List<Stint> {
  claim agree_near(result, all_stints(db), compressor, span)

  during(db, compressor.reach(span)).map(((_, booking)) => booking.stint)
}

// Says how the book asks too much of `compressor` at some time in `period`, if it does.
pub fn strain_during(db: State, compressor: Compressor, period: Span) -> Strain? {
  claim (result is none) == is_within_limits(all_stints(db), compressor, period)

  nearby = stints_near(db, period, compressor)
  proof reach_is_enough(nearby, all_stints(db), compressor, period)
  strain(nearby, compressor, period)
}

// Does the same for all the time from `now` on. It takes a day or more at once, since testing each
// booking by itself would read a crowded day hundreds of times.
pub fn strain_from(db: State, compressor: Compressor, now: Minute) -> Strain? {
  claim (result is none) == every period: Span {
    if now <= period.start { is_within_limits(all_stints(db), compressor, period) }
  }

  var tested_until = now
  for (_, booking) in unfinished(db, now) {
    invariant now <= tested_until
    invariant if now < tested_until {
      is_within_limits(all_stints(db), compressor, Span { start: now, end: tested_until })
    }

    if booking.stint.span.end <= tested_until { continue }
    next = Span { start: tested_until, end: booking.stint.span.end + day_length }
    if strain_during(db, compressor, next) is some(found) { return found }
    tested_until = next.end
  }

  // Nothing is booked after the time that has been tested.
  prove every stint in all_stints(db) { stint.span.end <= tested_until }
  none
}
