// Finds the saved bookings that a question is about.
import ../share/air { Stint }
import ../share/compressor { Compressor }
import ../share/limits { strain, Strain }
import ../share/minutes { day_length, Minute, Span }
import ./state { Booking, State }

// Gives the bookings that overlap `span`, with their ids.
pub fn during(db: State, span: Span) -> List<(Text, Booking)> {
  ending_nearby = db.bookings.all_by(it => it.end).from(span.start).before(span.end + day_length)
  ending_nearby.to_list().filter(((_, booking)) => booking.stint.span.overlaps(span))
}

// Gives the bookings that are under way or still to come, with their ids, in the order they end.
pub fn unfinished(db: State, now: Minute) -> List<(Text, Booking)> {
  db.bookings.all_by(it => it.end).from(now + 1).to_list()
}

pub fn stints_near(db: State, span: Span, compressor: Compressor) -> List<Stint> {
  during(db, compressor.reach(span)).map(((_, booking)) => booking.stint)
}

// Says how what's left of a saved booking would ask too much of `compressor`, if it would.
pub fn strain_on(db: State, booking: Booking, compressor: Compressor, now: Minute) -> Strain? {
  time_left = try booking.stint.span.left_at(now)
  strain(stints_near(db, time_left, compressor), compressor, time_left)
}
