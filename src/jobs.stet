// Booking a whole job. Each mutation is one transaction, so it saves every sitting or none.
import calls
import server/backend { Now, Tx, User }
import ../share/job { book_has_changed, Choices, Needed, nothing_fits, Sitting, Specimen }
import ../share/minutes { Minute }
import ../share/plan { Plan }
import ../share/terms { may_book, nearby_stints_decide }
import ./access
import ./book
import ./bookings
import ./job_terms { book_with, may_book_all, may_follow, minutes_in, stint_of }
import ./sound_book { adding_one_more, changed_rows_are_enough, is_sound, only_adds_what_fits }
import ./state { Booking, State }
import ./wall_clock

part proofs/jobs

export mutation book_new(
  edit db: State,
  edit tx: Tx,
  specimen: Specimen,
  needed: Needed,
  choices: Choices,
  sittings: List<Sitting>,
) -> Text {
  spec now = wall_clock.minute_at(old tx.now)
  claim succeeds
    == (sittings.size > 0
      and minutes_in(sittings) <= needed
      and may_book_all(old db, old tx.user_id, choices.tool_id, now, sittings))
  claim if succeeds {
    is_permutation(
      book.all_stints(db),
      book_with(old db, old tx.user_id, choices.tool_id, sittings),
    ) and only_adds_sittings(old db, db, result, specimen)
  }

  id = tx.new_id()
  saved = state.Job { preparator_id: tx.user_id, specimen, needed, choices }
  if book.time_in_job(db, id) != 0 { panic("no sitting can have a new id") }
  check_total(sittings, needed)
  db.jobs.insert(id, saved)
  add_sittings(edit db, edit tx, id, saved, sittings)
  id
}

// `missing` is the time that the sittings were proposed for.
export mutation book_the_rest(
  user: User,
  edit db: State,
  edit tx: Tx,
  id: Text,
  missing: Needed,
  choices: Choices,
  sittings: List<Sitting>,
) {
  spec now = wall_clock.minute_at(old tx.now)
  claim succeeds
    == ((old db).jobs.row(id) is some(held)
      and held.preparator_id == user.id
      and not held.is_ended
      and missing == held.needed - time_for(old db, id)
      and sittings.size > 0
      and minutes_in(sittings) <= missing
      and may_book_all(old db, old tx.user_id, choices.tool_id, now, sittings))
  claim if succeeds and (old db).jobs.row(id) is some(held) {
    is_permutation(
      book.all_stints(db),
      book_with(old db, old tx.user_id, choices.tool_id, sittings),
    ) and only_adds_sittings(old db, db, id, held.specimen)
  }

  saved = state.Job { ..access.job_to_book(db, user, id), choices }
  if missing != saved.needed - book.time_in_job(db, id) { fail calls.invalid(book_has_changed) }
  check_total(sittings, missing)
  db.jobs.put(id, saved)
  add_sittings(edit db, edit tx, id, saved, sittings)
}

fn check_total(sittings: [Sitting], missing: Int) {
  claim succeeds == (sittings.size > 0 and minutes_in(sittings) <= missing)

  if sittings.is_empty() { fail calls.invalid(nothing_fits) }
  if sittings.sum(it => it.length()) > missing {
    fail calls.invalid("That's more time than the job needs.")
  }
}

// Books each sitting as any other booking is, with the ones before it already in the book.
fn add_sittings(edit db: State, edit tx: Tx, job_id: Text, saved: state.Job, sittings: [Sitting]) {
  spec now = wall_clock.minute_at(old tx.now)
  spec user_id = old tx.user_id
  spec tool_id = saved.choices.tool_id
  claim succeeds == may_book_all(old db, user_id, tool_id, now, sittings)
  claim if succeeds {
    is_permutation(book.all_stints(db), book_with(old db, user_id, tool_id, sittings))
      and only_adds_sittings(old db, db, job_id, saved.specimen)
  }

  claim if succeeds { only_adds_what_fits(old db, db, user_id, now) }
  claim if succeeds and is_sound(old db, now) { is_sound(db, now) }
  claim if succeeds {
    time_for(db, job_id) == time_for(old db, job_id) + minutes_in(sittings)
  }

  for done, sitting in sittings {
    invariant every i in 0..done {
      may_follow(old db, user_id, tool_id, now, sittings[..i], sittings[i])
    }

    invariant is_permutation(
      book.all_stints(db),
      book_with(old db, user_id, tool_id, sittings[..done]),
    )
    invariant only_adds_sittings(old db, db, job_id, saved.specimen)
    invariant only_adds_what_fits(old db, db, user_id, now)
    invariant time_for(db, job_id) == time_for(old db, job_id) + minutes_in(sittings[..done])

    proof follows_just_if_allowed(old db, db, user_id, tool_id, now, sittings[..done], sitting)
    Sitting { day, from, until } = sitting
    plan = Plan { tool_id: saved.choices.tool_id, day, from, until, specimen: saved.specimen }
    booking = bookings.checked_booking(db, tx, plan) catch _ {
      fail calls.invalid(book_has_changed)
    }

    id = tx.new_id()
    spec previous = db
    spec stint = booking.stint
    db.bookings.insert(id, Booking { ..booking, job_id })
    prove only_adds_sittings(previous, db, job_id, saved.specimen)
    proof adding_one_more(old db, previous, db, id, stint, now)
  }

  proof changed_rows_are_enough(old db, db, now)
}

// Counts the sittings that ending a job would cancel. The page asks this at the press, so that its
// question isn't out of date.
export query sittings_at_stake(user: User, db: State, moment: Now, id: Text) -> Int {
  now = wall_clock.minute_at(moment)
  _ = access.job_to_end(db, user, id, now)
  book.coming_in_job(db, id, now)
}

// `counted` is how many sittings the caller has agreed to cancel.
export mutation end(user: User, edit db: State, edit tx: Tx, id: Text, counted: Int) {
  // It cancels just its person's sittings for that job that haven't begun.
  spec minute = wall_clock.minute_at(old tx.now)
  claim if succeeds {
    db.jobs.row(id) is some(ended) and ended.is_ended and every booking_id: Text {
      held = (old db).bookings.row(booking_id)
      is_lost = held is some(it)
        and it.job_id == id
        and it.stint.preparator_id == ended.preparator_id
        and minute < it.stint.span.start
      db.bookings.row(booking_id) == if is_lost { none } else { held }
    }
  }

  now = wall_clock.minute_at(tx.now)
  saved = access.job_to_end(db, user, id, now)
  if book.coming_in_job(db, id, now) > counted {
    fail calls.invalid("More has been booked for that job since you were asked. Try again.")
  }

  db.jobs.put(id, state.Job { ..saved, is_ended: true })
  bookings.cancel_coming(edit db, tx, :cancelled, booking => {
    booking.job_id == id and booking.stint.preparator_id == saved.preparator_id
  })
}

// A job, as its own person sees it. The times are in minutes.
pub data Job {
  key id: Text,
  specimen: Specimen,
  needed: Needed,
  worked: Int,
  booked: Int,
  choices: Choices,
}

// Gives the viewer's jobs that are short or have work to come, the oldest first.
export query mine(user: User, db: State, moment: Now) -> List<Job> {
  now = wall_clock.minute_at(moment)
  access.own_open_jobs(db, user)
    .map(((id, saved)) => {
      spans = book.sittings_of(db, id).map(((_, booking)) => booking.stint.span)
      booked = spans.sum(span => span.left_at(now)?.length() else 0)
      worked = spans.sum(span => span.length()) - booked
      Job {
        id,
        specimen: saved.specimen,
        needed: saved.needed,
        worked,
        booked,
        choices: saved.choices,
      }
    })
    .filter(it => it.worked < it.needed or it.booked > 0)
}
