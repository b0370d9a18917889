// Finds the saved bookings that a question is about.
import ../share/air { Stint }
import ../share/compressor { Compressor }
import ../share/limits { is_within_limits, strain, Strain }
import ../share/minutes { day_length, Minute, Span }
import ../share/reach { agree_near, reach_is_enough }
import ./state { Booking, State }

part proofs/book

// What the claims mean by the whole book.
pub spec fn all_stints(db: State) -> [Stint] { stints_in(db.bookings.entries()) }

pub spec fn stints_in(rows: [(Text, Booking)]) -> [Stint] {
  rows.map(((_, booking)) => booking.stint)
}

// Gives the bookings that overlap `span`, with their ids.
pub fn during(db: State, span: Span) -> List<(Text, Booking)> {
  claim every (id, booking) in result {
    db.bookings.row(id) == booking and booking.stint.span.overlaps(span)
  }

  claim every id: Text {
    if db.bookings.row(id) is some(booking) and booking.stint.span.overlaps(span) {
      result.has((id, booking))
    }
  }

  claim every stint: Stint {
    if stint.span.overlaps(span) {
      stints_in(result).count_of(stint) == all_stints(db).count_of(stint)
    }
  }

  ending_nearby = db.bookings.all_by(it => it.end).from(span.start).before(span.end + day_length)

  // The store doesn't claim that an index gives each row only once, and a Map does.
  var found = ending_nearby.to_map().into_list()
  found.retain(((_, booking)) => booking.stint.span.overlaps(span))

  prove every id: Text {
    if db.bookings.row(id) is some(booking) and booking.stint.span.overlaps(span) {
      found.has((id, booking))
    }
  }

  prove found.all_distinct(row => row.0)
  prove db.bookings.entries().all_distinct(row => row.0)
  prove every (id, booking) in found { db.bookings.row(id) == booking }
  prove every row in found { db.bookings.entries().has(row) }
  prove every stint: Stint {
    if stint.span.overlaps(span) {
      stints_in(found).count_of(stint) == all_stints(db).count_of(stint)
    }
  } by {
    counts_alike(found, db.bookings.entries(), stint)
  }

  found
}

// Gives the bookings that are under way or still to come, with their ids, in the order they end.
pub fn unfinished(db: State, now: Minute) -> List<(Text, Booking)> {
  claim every (id, booking) in result {
    db.bookings.row(id) == booking and now < booking.stint.span.end
  }

  claim every id: Text {
    if db.bookings.row(id) is some(booking) and now < booking.stint.span.end {
      result.has((id, booking))
    }
  }

  db.bookings.all_by(it => it.end).from(now + 1).to_list()
}

pub fn stints_near(db: State, span: Span, compressor: Compressor) -> List<Stint> {
  claim agree_near(result, all_stints(db), compressor, span)

  during(db, compressor.reach(span)).map(((_, booking)) => booking.stint)
}

// Says how what's left of a saved booking would ask too much of `compressor`, if it would.
pub fn strain_on(db: State, booking: Booking, compressor: Compressor, now: Minute) -> Strain? {
  claim (result is none)
    == if booking.stint.span.left_at(now) is some(to_come) {
      is_within_limits(all_stints(db), compressor, to_come)
    }

  time_left = try booking.stint.span.left_at(now)
  nearby = stints_near(db, time_left, compressor)
  proof reach_is_enough(nearby, all_stints(db), compressor, time_left)
  strain(nearby, compressor, time_left)
}
