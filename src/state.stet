// What the server saves, and the rules that it follows. Rows are held in memory, and each change is
// synced to a log on disk before the reply is sent.
import time { Date }
import server/members
import server/private_rows { Private }
import server/saved_state
import server/store
import ../share/air { Stint }
import ../share/compressor { Compressor, Flow }
import ../share/job { Choices, Needed, Specimen }
import ../share/minutes { day_length, Minute, Span }
import ../share/plan { Remark }
import ../share/schedule { Hours }
import ./booking_rules
import ./invitations
import ./job_rules
import ./names { makes_no_namesakes }
import ./roles { Role }

// A form shows the message that follows each `where`.
pub type UserName = Text
  where not it.is_blank() and it.char_count() <= 100, "Enter a name of up to 100 characters."

pub type ToolName = Text
  where not it.is_blank() and it.char_count() <= 40, "Enter a name of up to 40 characters."

// One physical tool. A workshop with two of a kind lists each under its own name.
pub data Tool { name: ToolName, purpose: Remark, draw: Flow, is_in_service: Bool = true }

// book.during relies on the length, to know how far to look. A booking with a job is a sitting.
pub data Booking { stint: Stint, specimen: Remark, job_id: Text? = none }
  where stint.span.length() <= day_length

pub data BookingIndexes {
  end: store.Index<Minute>,
  preparator: store.Index<(Text, Minute)>,
  job: store.Index<Text>,
}

pub BookingIndexes is store.Indexes<Text, Booking> {
  fn add_keys(edit self, _id: Text, booking: Booking) {
    @end.add(booking.stint.span.end)
    @preparator.add((booking.stint.preparator_id, booking.stint.span.start))
    if booking.job_id is some(job_id) { @job.add(job_id) }
  }
}

// What has been worked or booked isn't kept here, but added up from the job's sittings.
pub data Job {
  preparator_id: Text,
  specimen: Specimen,
  needed: Needed,
  choices: Choices,
  is_ended: Bool = false,
}

pub data JobIndexes { open_for: store.Index<Text> }

pub JobIndexes is store.Indexes<Text, Job> {
  fn add_keys(edit self, _id: Text, saved: Job) {
    if not saved.is_ended { @open_for.add(saved.preparator_id) }
  }
}

pub type Cause = cancelled | cut_short | tool_withdrawn
pub data Notice { cause: Cause, by_id: Text, tool_id: Text, span: Span }

pub type State {
  // By user id. Show these to others, and not email addresses.
  pub names: store.Table<Text, UserName> = store.Table(),

  // The id of each open invitation's sender, by the invited person's. An invitation from before
  // senders were saved has no row.
  pub senders: store.Table<Text, Text> = store.Table(),
  pub compressor: Compressor? = none,  // none until the owner enters it

  // By the day on which they were replaced, so that the days before can be drawn as they were. If
  // that happened twice in a day, these are the first.
  pub earlier_figures: store.Table<Date, Compressor> = store.Table(),
  pub hours: Hours = Hours { opens: 8 * 60, closes: 18 * 60 },
  pub tools: store.Table<Text, Tool> = store.Table(),  // by id
  pub bookings: store.Table<Text, Booking, store.InMemory, BookingIndexes> = store.Table(),
  pub jobs: store.Table<Text, Job, store.InMemory, JobIndexes> = store.Table(),  // by id

  // By the id of the person who is told, and then the booking's.
  pub notices: store.Table<(Text, Text), Private<Notice>> = store.Table(),
}

pub State is store.Tables

pub const database = saved_state.Database<State>.new()

// Users sign in with an email address that they've shown is theirs. Their session is in a cookie.
pub const store_options: saved_state.Options = saved_state.Options {
  members: members.Options {
    token_transport: :cookie,
    names: :confirmed_emails,
    // So that an owner who leaves can be removed by another. Any owner can then demote or disable
    // the rest.
    top_role: Role.owner.rank(),
  },
}

pub State is saved_state.Stored {
  keeps_members = true
  keeps_jobs = true
  staff_role = Role.foreman.rank()  // The lowest rank for an export that takes `Staff`.

  // This runs after every change, whichever mutation, job or sign-up made it. If a rule is broken,
  // nothing is saved. state.tests breaks each one on purpose.
  fn rules(before: State, after: State, edit tx: saved_state.Tx) {
    // A new table won't compile until it's listed here. Give it a rule, or write `name: _`.
    State {
      names,
      senders,
      compressor,
      earlier_figures,
      hours,
      tools,
      bookings,
      jobs: _,
      notices,
    } = after

    only_own_name = names.all_changes(before.names, (member_id, _, _) => member_id == tx.user_id)
    tx.guard_rule(
      "only staff can set someone else's name",
      only_own_name or tx.role >= Role.foreman.rank(),
    )

    // An owner who is added from ADMIN_EMAIL begins as "Owner", even if another has that name.
    if not tx.skips_proof {
      proved require makes_no_namesakes(before, after)
        or (before.names.row(tx.user_id) is none and names.row(tx.user_id) == "Owner")
    }

    sends_as_self = senders.all_new_values(before.senders, id => id, id => id == tx.user_id)
    kept_senders = tx.keeps_rule("nobody invites in someone else's name", sends_as_self)
    proved require kept_senders

    // The change that accepts an invitation is made for the person who was invited.
    tx.guard_rule(
      "an invitation is only accepted while its sender could still send it",
      invitations.may_accept(before, tx.members, tx.user_id),
    )

    is_owner = tx.role >= Role.owner.rank()
    is_same_workshop = compressor == before.compressor
      and earlier_figures.all_changes(before.earlier_figures, (_, _, _) => false)
      and hours == before.hours
      and tools.all_changes(before.tools, (_, _, _) => false)
    kept_workshop =
      tx.keeps_rule("only an owner can change the workshop", is_owner or is_same_workshop)
    proved require kept_workshop

    in_own_name = bookings.all_new_values(
      before.bookings,
      booking => booking.stint.preparator_id,
      id => id == tx.user_id,
    )
    kept_names = tx.keeps_rule("nobody books in someone else's name", in_own_name)
    proved require kept_names

    only_own =
      bookings.all_old_rows(before.bookings, booking => booking.stint.preparator_id == tx.user_id)
    kept_own = tx.keeps_rule(
      "only staff can touch someone else's booking",
      only_own or tx.role >= Role.foreman.rank(),
    )
    proved require kept_own

    only_ends_others = bookings.all_changes(before.bookings, (_, previous, saved) => {
      (some(held), some(kept)) = (previous, saved) else return true
      held.stint.preparator_id == tx.user_id or is_remainder_of(held, kept)
    })

    kept_others =
      tx.keeps_rule("nobody takes over or rearranges someone else's booking", only_ends_others)
    proved require kept_others

    dismisses_own =
      notices.all_changes(before.notices, (key, _, kept) => kept is not none or key.0 == tx.user_id)
    kept_notices = tx.keeps_rule("only the person who is told can dismiss a notice", dismisses_own)
    proved require kept_notices

    booking_rules.guard(before, after, edit tx)
    job_rules.guard(before, after, edit tx)
  }
}

// Whether `kept` is `held`, perhaps with an earlier end. Its draw follows its tool's.
fn is_remainder_of(held: Booking, kept: Booking) -> Bool {
  kept.stint.preparator_id == held.stint.preparator_id
    and kept.stint.tool_id == held.stint.tool_id
    and kept.stint.span.start == held.stint.span.start
    and kept.stint.span.end <= held.stint.span.end
    and kept.specimen == held.specimen
}
