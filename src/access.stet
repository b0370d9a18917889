// Who may do what. Queries and mutations ask these functions, and don't test the user themselves.
import calls
import server/backend { User }
import server/private_rows { Private }
import ../share/minutes { Minute, next_mark, Span, Stage }
import ./book
import ./roles { Role }
import ./state { Booking, Job, Notice, State, Tool }

pub fn is_staff(user: User) -> Bool { user.role >= Role.foreman.rank() }
pub fn is_owner(user: User) -> Bool { user.role >= Role.owner.rank() }

pub fn check_owner(user: User) {
  if not is_owner(user) { fail calls.forbidden("Only the owner can change that.") }
}

pub fn tool_to_change(db: State, user: User, id: Str) -> Tool {
  check_owner(user)
  db.tools.get(id) else fail calls.not_found("There's no such tool.")
}

// Everyone who is signed in may read the whole book.
pub fn bookings_during(db: State, _user: User, span: Span) -> List<(Text, Booking)> {
  book.during(db, span)
}

pub fn own_bookings(db: State, user: User, since: Minute) -> List<(Text, Booking)> {
  db.bookings.all_by(it => it.preparator).under(user.id).from((user.id, since)).to_list()
}

pub type BookingAction = change | cancel | finish | switch_tool

// Gives the reason for a refusal. The first row that matches wins.
table booking_refusal(action: BookingAction, is_own: Bool, by_staff: Bool, stage: Stage) -> Str? {
  :change      | false | _     | _          => "Only the person who made a booking can change it."
  :switch_tool | false | _     | _          => "Only the person who made a booking can switch its tool."
  _            | false | false | _          => "That isn't your booking."
  _            | _     | _     | :over      => "That booking is over, so it stays in the book."
  :cancel      | _     | _     | :under_way => "That booking has begun. Finish it early instead."
  :finish      | _     | _     | :coming    => "That booking hasn't begun. Cancel it instead."
  :switch_tool | _     | _     | :coming    => "That booking hasn't begun. Change it instead."
  _            | _     | _     | _          => none
}

fn refusal_for(user: User, saved: Booking, action: BookingAction, now: Minute) -> Str? {
  booking_refusal(
    action,
    saved.stint.preparator_id == user.id,
    is_staff(user),
    saved.stint.span.stage(now),
  )
}

// A switch has to pass this too. What it adds to a job is a new sitting, so the job has to be open.
pub fn switch_refusal(db: State, user: User, saved: Booking, now: Minute) -> Str? {
  if saved.stint.span.end <= next_mark(now) { return "This booking is about to end." }
  job_id = try saved.job_id
  if db.jobs.get(job_id) is some(job) and job.preparator_id == user.id and not job.is_ended {
    return none
  }

  "This sitting's job has been ended. Finish early, and book the other tool."
}

// The page offers just these, so it agrees with the server.
pub fn actions_on(db: State, user: User, saved: Booking, now: Minute) -> List<BookingAction> {
  BookingAction.all.filter(action => {
    refusal_for(user, saved, action, now) is none
      and (action is not :switch_tool or switch_refusal(db, user, saved, now) is none)
  })
}

// Gives the booking if `user` may do `action` to it. Otherwise the page shows why they may not.
pub fn booking(db: State, user: User, id: Str, action: BookingAction, now: Minute) -> Booking {
  saved = db.bookings.get(id) else fail calls.not_found("That booking has been cancelled.")
  if refusal_for(user, saved, action, now) is some(reason) { fail calls.forbidden(reason) }
  saved
}

// Gives the user's jobs that haven't been ended, with their ids.
pub fn own_open_jobs(db: State, user: User) -> List<(Text, Job)> {
  db.jobs.all_with_key(it => it.open_for, user.id).to_list()
}

pub fn job_to_book(db: State, user: User, id: Str) -> Job {
  saved = db.jobs.get(id) else fail calls.not_found("There's no such job.")
  if saved.preparator_id != user.id { fail calls.forbidden("That isn't your job.") }
  if saved.is_ended { fail calls.forbidden("That job has been ended.") }
  saved
}

// Staff end another's job from one of its coming sittings, so its person always gets a notice.
pub fn job_to_end(db: State, user: User, id: Str, now: Minute) -> Job {
  saved = db.jobs.get(id) else fail calls.not_found("There's no such job.")
  if saved.preparator_id == user.id { return saved }
  if not is_staff(user) { fail calls.forbidden("That isn't your job.") }
  if book.coming_in_job(db, id, now) == 0 {
    fail calls.forbidden("That job has no coming sittings.")
  }

  saved
}

// Whoever may cancel a sitting may end its job.
pub fn job_to_end_from(user: User, saved: Booking, now: Minute) -> Text? {
  if refusal_for(user, saved, :cancel, now) is none { saved.job_id } else { none }
}

// Gives the user's notices, each with its booking's id.
pub fn own_notices(db: State, user: User) -> List<(Text, Notice)> {
  rows = db.notices.all().under(user.id).to_list()
  rows.filter_map(((key, stored)) => some((key.1, try own_notice(user, stored))))
}

// This is the only function that can look inside a notice (main.stet).
pub fn own_notice(user: User, stored: Private<Notice>) -> Notice? {
  claim if result is not none { stored.owner == user.id }

  stored.read(private_rows.read_as(user.id))
}
