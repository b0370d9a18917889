// Booking a whole job. Each mutation is one transaction, so it saves every sitting or none.
import calls
import server/backend { Now, Tx, User }
import ../share/job { book_has_changed, Choices, Needed, nothing_fits, Sitting, Specimen }
import ../share/plan { Plan }
import ./access
import ./book
import ./bookings
import ./state { Booking, State }
import ./wall_clock

export mutation book_new(
  edit db: State,
  edit tx: Tx,
  specimen: Specimen,
  needed: Needed,
  choices: Choices,
  sittings: List<Sitting>,
) -> Text {
  id = tx.new_id()
  saved = state.Job { preparator_id: tx.user_id, specimen, needed, choices }
  db.jobs.insert(id, saved)
  add_sittings(edit db, edit tx, id, saved, sittings, needed)
  id
}

// Books each sitting as any other booking is, with the ones before it already in the book.
fn add_sittings(
  edit db: State,
  edit tx: Tx,
  job_id: Str,
  saved: state.Job,
  sittings: [Sitting],
  missing: Int,
) {
  if sittings.is_empty() { fail calls.invalid(nothing_fits) }
  if sittings.sum(it => it.length()) > missing {
    fail calls.invalid("That's more time than the job needs.")
  }

  for sitting in sittings {
    Sitting { day, from, until } = sitting
    plan = Plan { tool_id: saved.choices.tool_id, day, from, until, specimen: saved.specimen }
    booking = bookings.checked_booking(db, tx, plan) catch _ {
      fail calls.invalid(book_has_changed)
    }

    db.bookings.insert(tx.new_id(), Booking { ..booking, job_id })
  }
}

// A job, as its own person sees it. The times are in minutes.
pub data Job {
  key id: Text,
  specimen: Specimen,
  needed: Needed,
  worked: Int,
  booked: Int,
  choices: Choices,
}

// Gives the viewer's jobs that are short or have work to come, the oldest first.
export query mine(user: User, db: State, moment: Now) -> List<Job> {
  now = wall_clock.minute_at(moment)
  access.own_open_jobs(db, user)
    .map(((id, saved)) => {
      spans = book.sittings_of(db, id).map(booking => booking.stint.span)
      booked = spans.sum(span => span.left_at(now)?.length() else 0)
      worked = spans.sum(span => span.length()) - booked
      Job {
        id,
        specimen: saved.specimen,
        needed: saved.needed,
        worked,
        booked,
        choices: saved.choices,
      }
    })
    .filter(it => it.worked < it.needed or it.booked > 0)
}
