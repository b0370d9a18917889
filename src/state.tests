// These tests break each rule in `State.rules` on purpose. The mutations never do, so nothing else
// would notice if a rule were weakened or removed.
import ../share/limits { usual }
import ../share/minutes { between, monday }

const limits_rule = "there's always enough air, and no run is too long"
const past_rule = "the past isn't rewritten"

// Each tool's id is its draw.
fn booking(person: Str, draw: Flow, from: Str, until: Str) -> Booking {
  stint = Stint { preparator_id: person, tool_id: "{draw}", span: between(from, until), draw }
  Booking { stint, specimen: "" }
}

const coming = booking("ann", 50, "14:00", "15:30")

const job_of_ann = Job {
  preparator_id: "ann",
  specimen: "Drotops",
  needed: 60,
  choices: Choices { tool_id: "30", weekdays: [:monday], from: 480, until: 1080, shortest: 30 },
}

fn sitting(from: Str, until: Str, job_id: Str = "job") -> Booking {
  Booking { ..booking("ann", 30, from, until), job_id }
}

// It's 10:00, and Ann has a booking that's over, one that's under way and one that's to come. She
// also has a job with half of its hour booked, and one that has ended.
fn sample() -> State {
  var db = State { compressor: usual }
  for draw in [30, 50, 70] {
    db.tools.put("{draw}", Tool { name: "Tool {draw}", purpose: "", draw })
  }

  db.bookings.put("over", booking("ann", 70, "08:00", "09:00"))
  db.bookings.put("begun", booking("ann", 30, "09:30", "10:30"))
  db.bookings.put("coming", coming)
  db.bookings.put("sitting", sitting("17:00", "17:30"))
  db.jobs.put("job", job_of_ann)
  db.jobs.put("ended", Job { ..job_of_ann, is_ended: true })
  tell_ann(edit db, "gone")
  db
}

// Gives the name of the rule that this edit of the sample would break, or "ok".
fn verdict(user_id: Str, role: Role = :preparator, make_edit: fn(edit State)) -> Text {
  before = sample()
  var after = copy before
  var tx = saved_state.fake_tx(user_id, monday.start_of_day() + 10h, role.rank())
  make_edit(edit after)
  saved_state.run_rules(before, after, edit tx)
  Text(tx.broken_rule?.text() else "ok")
}

fn verdict_on_saving(id: Str, saved: Booking) -> Text {
  verdict(saved.stint.preparator_id, db => db.bookings.put(id, saved))
}

test "only staff can set someone else's name" {
  expect verdict("ann", db => db.names.put("ann", "Ann")) == "ok"
  expect verdict("bo", db => db.names.put("ann", "Ann")) == "only staff can set someone else's name"
  expect verdict("bo", :foreman, db => db.names.put("ann", "Ann")) == "ok"
}

test "nobody invites in someone else's name" {
  expect verdict("bo", :foreman, db => db.senders.put("ann", "bo")) == "ok"
  expect verdict("bo", :owner, db => db.senders.put("ann", "cy"))
    == "nobody invites in someone else's name"
}

// Ann is invited as `role`, and accepts. Her sender is a foreman.
fn verdict_on_accepting(role: Role, is_sender_disabled: Bool) -> Text {
  var tx = saved_state.fake_tx("", monday.start_of_day(), 0)
  ann = members.add_account(edit tx, "ann", members.no_password(), database)
  bo = members.add_account(edit tx, "bob", members.no_password(), database)
  members.set_role(edit tx, ann.id, role.rank(), members.allowed_by_app(), database)
  members.set_role(edit tx, bo.id, Role.foreman.rank(), members.allowed_by_app(), database)
  if is_sender_disabled {
    members.disable(edit tx, bo.id, members.allowed_by_app(), database)
  }

  var accepting = saved_state.fake_tx(ann.id, monday.start_of_day(), 0), before = State {}
  accepting.members = tx.members
  before.senders.put(ann.id, bo.id)
  saved_state.run_rules(before, State {}, edit accepting)
  Text(accepting.broken_rule?.text() else "ok")
}

test "an invitation is only accepted while its sender could still send it" {
  rule = "an invitation is only accepted while its sender could still send it"
  expect verdict_on_accepting(:preparator, false) == "ok"
  expect verdict_on_accepting(:preparator, true) == rule
  expect verdict_on_accepting(each(Role.foreman, Role.owner), false) == rule
}

test "only an owner can change the workshop" {
  role = each(Role.owner, Role.foreman)
  expected = if role is :owner { "ok" } else { "only an owner can change the workshop" }
  pen = Tool { name: "Pen", purpose: "", draw: 30 }
  expect verdict("ann", role, db => db.tools.put("pen", pen)) == expected
  expect verdict("ann", role, db => { db.compressor = Compressor { ..usual, supply: 200 } })
    == expected
  expect verdict("ann", role, db => db.earlier_figures.put(monday, usual)) == expected
  expect verdict("ann", role, db => { db.hours.opens = 0 }) == expected
}

test "nobody books in someone else's name" {
  expect verdict("bo", :owner, db => db.bookings.put("new", booking("ann", 30, "12:00", "13:00")))
    == "nobody books in someone else's name"
}

fn tell_ann(edit db: State, booking_id: Str, lost: Booking = coming) {
  notice = Notice {
    cause: :cancelled,
    by_id: "bo",
    tool_id: lost.stint.tool_id,
    span: lost.stint.span,
  }

  db.notices.put(("ann", booking_id), Private("ann", notice))
}

fn cancel_and_tell_ann(edit db: State) {
  db.bookings.remove("coming")
  tell_ann(edit db, "coming")
}

test "whoever loses time to another is told, and only they can dismiss that" {
  expect verdict("bo", :foreman, db => db.bookings.remove("coming"))
    == "whoever loses time to another is told"
  expect verdict("ann", db => db.notices.remove(("ann", "gone"))) == "ok"
  expect verdict("bo", :owner, db => db.notices.remove(("ann", "gone")))
    == "only the person who is told can dismiss a notice"
}

test "only staff can touch someone else's booking" {
  rule = "only staff can touch someone else's booking"
  expect verdict("ann", db => db.bookings.remove("coming")) == "ok"
  expect verdict("bo", :foreman, cancel_and_tell_ann) == "ok"
  expect verdict("bo", cancel_and_tell_ann) == rule
  expect verdict_on_saving("coming", booking("bo", 50, "14:00", "15:30")) == rule
}

test "a notice doesn't count unless the person who lost the time can open it" {
  misaddressed = Notice {
    cause: :cancelled,
    by_id: "bo",
    tool_id: "50",
    span: between("14:00", "15:30"),
  }

  expect verdict("bo", :foreman, db => {
    db.bookings.remove("coming")
    db.notices.put(("ann", "coming"), Private("bo", misaddressed))
  }) == "whoever loses time to another is told"
}

test "a notice doesn't count unless it says who took the time, and which time that was" {
  rule = "whoever loses time to another is told"
  expect verdict("cy", :foreman, cancel_and_tell_ann) == rule
  expect verdict("bo", :foreman, db => {
    db.bookings.put("begun", booking("ann", 30, "09:30", "10:05"))
    tell_ann(edit db, "begun")
  }) == rule
}

test "nobody can make up a notice, or be rid of one by writing over it" {
  notice = Notice { cause: :cut_short, by_id: "cy", tool_id: "30", span: between("09:30", "10:30") }
  (id, reader) = (each("gone", "begun"), each("ann", "bo"))
  expect verdict("bo", db => db.notices.put(("ann", id), Private(reader, notice)))
    == "a notice is only written when its reader loses time"
}

fn verdict_on_owner_saving(id: Str, saved: Booking) -> Text {
  verdict("bo", :owner, db => {
    db.bookings.put(id, saved)
    tell_ann(edit db, id, sample().bookings.get(id) else never)
  })
}

test "staff can end someone else's booking, but can't take it over or rearrange it" {
  expect verdict_on_owner_saving("begun", booking("ann", 30, "09:30", "10:05")) == "ok"
  meddled = each(
    booking("bo", 50, "14:00", "15:30"),
    booking("ann", 30, "14:00", "15:30"),
    booking("ann", 50, "14:30", "15:30"),
    booking("ann", 50, "14:00", "15:35"),
    Booking { ..booking("ann", 50, "14:00", "15:30"), specimen: "Phacops" },
  )
  expect verdict_on_owner_saving("coming", meddled)
    == "nobody takes over or rearranges someone else's booking"
}

test "no booking can overdraw the air or make a run too long" {
  expect verdict_on_saving("new", booking("bo", 30, "15:00", "16:00")) == "ok"
  expect verdict_on_saving("new", booking("bo", 70, "15:00", "16:00")) == limits_rule
  expect verdict_on_saving("new", booking("bo", 30, "15:55", "16:05")) == limits_rule
  expect verdict_on_saving("begun", booking("ann", 30, "09:30", "11:35")) == limits_rule
}

test "nor can new figures, though what's over isn't judged by them" {
  tighter = each(
    some(Compressor { ..usual, supply: 49 }),
    some(Compressor { ..usual, longest_run: 89 }),
    some(Compressor { ..usual, rest: 31 }),
    none,
  )
  expect verdict("bo", :owner, db => { db.compressor = tighter }) == limits_rule
  expect verdict("bo", :owner, db => { db.compressor = Compressor { ..usual, supply: 50 } }) == "ok"
}

test "nor can a new draw" {
  (draw, expected) = each((100, "ok"), (101, limits_rule))
  expect verdict("bo", :owner, db => {
    db.tools.put("50", Tool { name: "Chisel", purpose: "", draw })
    _ = db.bookings.update("coming", it => { it.stint.draw = draw })
  }) == expected
}

test "no tool or person is booked twice" {
  twice = each(booking("bo", 50, "15:00", "15:30"), booking("ann", 30, "15:00", "15:30"))
  expect verdict_on_saving("new", twice) == "no tool or person is booked twice"
  expect verdict_on_saving("coming", booking("ann", 50, "10:15", "10:45"))
    == "no tool or person is booked twice"
}

test "a booking agrees with its tool" {
  rule = "a booking agrees with its tool"
  var understated = booking("bo", 70, "12:00", "13:00")
  understated.stint.draw = 10
  expect verdict_on_saving("new", each(understated, booking("bo", 99, "12:00", "13:00"))) == rule

  tool = Tool { name: "Chisel", purpose: "", draw: 50 }
  changed = each(Tool { ..tool, draw: 60 }, Tool { ..tool, is_in_service: false })
  expect verdict("bo", :owner, db => db.tools.put("50", changed)) == rule
  expect verdict("bo", :owner, db => db.tools.put("70", changed)) == "ok"
  expect verdict("bo", :owner, db => db.tools.remove("70")) == rule
}

test "the past isn't rewritten" {
  expect verdict_on_saving("begun", booking("ann", 30, "09:30", "10:05")) == "ok"
  expect verdict_on_saving("begun", booking("ann", 30, "09:30", "10:00")) == past_rule
  expect verdict_on_saving("begun", booking("ann", 30, "10:00", "10:30")) == past_rule
  expect verdict_on_saving("begun", booking("ann", 50, "09:30", "10:30")) == past_rule
  expect verdict_on_saving("over", booking("ann", 70, "08:00", "08:30")) == past_rule
  expect verdict_on_saving(each("new", "coming"), booking("ann", 50, "06:00", "07:00")) == past_rule
  expect verdict("ann", db => db.bookings.remove(each("over", "begun"))) == past_rule
}

// What's over isn't tested against the limits, and this would begin a run of 2 h 25 min.
test "nothing is added that's already over" {
  var before = sample()
  before.bookings.put("coming", booking("ann", 50, "14:00", "16:00"))
  var after = copy before
  after.bookings.put("new", booking("bo", 30, "13:35", "13:37"))
  var tx = saved_state.fake_tx("bo", monday.start_of_day() + 13h + 38m, Role.preparator.rank())
  saved_state.run_rules(before, after, edit tx)
  expect tx.broken_rule?.text() == past_rule
}

test "only its person plans a job, and only they or staff end it" {
  rule = "only its person plans a job, and only they or staff end it"
  replanned = Job { ..job_of_ann, choices: Choices { ..job_of_ann.choices, shortest: 5 } }
  ended = Job { ..job_of_ann, is_ended: true }
  expect verdict("ann", db => db.jobs.put(each("new", "job"), each(replanned, ended))) == "ok"
  expect verdict("bo", :foreman, db => db.jobs.put("job", ended)) == "ok"
  expect verdict("bo", db => db.jobs.put("job", ended)) == rule
  expect verdict("bo", :owner, db => db.jobs.put(each("new", "job"), replanned)) == rule
  expect verdict("ann", db => db.jobs.put("ended", job_of_ann)) == rule
  expect verdict("ann", db => db.jobs.put("job", Job { ..job_of_ann, needed: 65 })) == rule
  expect verdict("ann", db => db.jobs.remove("job")) == rule
}

test "a sitting stays in its job, and can be lengthened past its time" {
  expect verdict_on_saving("sitting", sitting("16:30", "18:00")) == "ok"
  expect verdict_on_saving("sitting", booking("ann", 30, "17:00", "17:30"))
    == "a sitting stays in its job"
}

test "a sitting is only added to one's own open job, within its time" {
  expect verdict_on_saving("new", sitting("12:00", "12:30")) == "ok"
  unwanted = each(
    sitting("12:00", "12:35"),
    sitting("12:00", "12:30", job_id: "ended"),
    sitting("12:00", "12:30", job_id: "unknown"),
    Booking { ..booking("bo", 30, "12:00", "12:30"), job_id: "job" },
  )
  expect verdict_on_saving("new", unwanted)
    == "a sitting is only added to one's own open job, within its time"
}

test "a job that's over its time only gets a sitting if its total stays the same" {
  rule = "a sitting is only added to one's own open job, within its time"
  (until, expected) = each(("17:30", none), ("17:35", some(rule)))
  var before = sample()
  before.bookings.put("sitting", sitting("16:00", "17:30"))
  var after = copy before
  after.bookings.put("sitting", sitting("16:00", "17:00"))
  after.bookings.put("new", sitting("17:00", until))
  var tx = saved_state.fake_tx("ann", monday.start_of_day() + 10h, Role.preparator.rank())
  saved_state.run_rules(before, after, edit tx)
  expect tx.broken_rule?.text() == expected
}
