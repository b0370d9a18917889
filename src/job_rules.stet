// The rules about jobs and their sittings. `State.rules` applies them to every change.
import server/saved_state { Tx }
import ./book
import ./roles { Role }
import ./state { Job, State }

pub fn guard(before: State, after: State, edit tx: Tx) {
  is_staff = tx.role >= Role.foreman.rank()
  by_the_right_people = after.jobs.all_changes(before.jobs, (_, previous, saved) => {
    kept = saved else return false
    held = previous else return kept.preparator_id == tx.user_id
    if held.preparator_id == tx.user_id {
      kept == Job { ..held, choices: kept.choices, is_ended: held.is_ended or kept.is_ended }
    } else {
      is_staff and kept == Job { ..held, is_ended: true }
    }
  })

  kept_people =
    tx.keeps_rule("only its person plans a job, and only they or staff end it", by_the_right_people)
  proved require kept_people

  stays_in_job = after.bookings.all_changes(before.bookings, (_, previous, saved) => {
    (some(held), some(kept)) = (previous, saved) else return true
    kept.job_id == held.job_id
  })

  kept_sittings = tx.keeps_rule("a sitting stays in its job", stays_in_job)
  proved require kept_sittings

  is_needed = after.bookings.all_new_values(
    before.bookings,
    booking => booking.job_id,
    job_id => {
      id = job_id else return true
      job = after.jobs.get(id) else return false
      total = book.time_in_job(after, id)

      // A job that was lengthened past its time can still have a sitting split, by a switch.
      job.preparator_id == tx.user_id
        and not job.is_ended
        and (total <= job.needed or total == book.time_in_job(before, id))
    },
  )

  kept_time =
    tx.keeps_rule("a sitting is only added to one's own open job, within its time", is_needed)
  proved require kept_time
}
