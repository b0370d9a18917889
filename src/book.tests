// Plays random days and nights against the server and a slow model, and compares every reply,
// what's then in the book, and what the page would have forecast. The model keeps its own book, so
// a booking that the server loses or overlooks shows up.
import calls { Edit, Seen }
import random
import server/scenarios { TestClient, move_clock, wait }
import ../share/job { Choices, Weekday }
import ../share/limits { usual }
import ../share/minutes { at, between, day_of }
import ../share/plan { Plan }
import ../share/schedule { Hours, Schedule }
import ./account { signed_in }
import ./bookings { Slot }
import ./fixtures { open_shop, seen }
import ./jobs
import ./main { play }
import ./notices
import ./people { invited }
import ./proposals
import ./sheets { Sheet }
import ./slow_model { Model, Undertaking, Work }
import ./tools { ToolDetails }
import ./workshop

// The most minutes that a round's runs, rests and bookings last, and how far ahead most bookings
// are.
table Scale | run: Int | rest: Int | booking: Int | ahead: Int {
  minutes   | 30       | 12        | 15           | 60
  hours     | 120      | 40        | 60           | 200
  long_rest | 120      | 1440      | 40           | 1800
  days      | 1440     | 600       | 720          | 3000
}

data Person { id: Text, name: Text, client: TestClient }

// The first person is the owner. `met` names the rarer cases that have come up.
type Game {
  people: List<Person>,
  model: Model,
  dice: random.Rng,
  scale: Scale = :hours,
  met: Set<Text> = Set(),
}

fn Game.new(seed: Int) -> Game {
  shop = open_shop()
  clients = [
    ("owner", shop.owner),
    ("omar", invited("omar", :foreman).0),
    ("amina", shop.amina),
    ("hassan", shop.hassan),
  ]
  everyone = clients.map(((name, client)) => Person {
    id: sheet_at(client, at("09:00")).viewer_id,
    name,
    client,
  })

  model = Model {
    now: at("09:00"),
    figures: usual,
    hours: Hours { opens: 8 * 60, closes: 18 * 60 },
    staff: [everyone[0].id, everyone[1].id],
    draws: Map.of_pairs([(shop.needle, 20), (shop.pen, 30), (shop.chisel, 50), (shop.blaster, 70)]),
  }

  Game { people: everyone, model, dice: random.new(seed) }
}

fn sheet_at(client: TestClient, minute: Int) -> Sheet {
  client.send(Server.sheets.of_day(day_of(minute))) else never
}

fn Game.owner(self) -> TestClient { @people[0].client }
fn Game.any_person(edit self) -> Person { copy @people[@dice.below(@people.size)] }
fn Game.any_tool(edit self) -> Text { copy @model.draws.keys()[@dice.below(@model.draws.size)] }

// Gives a booking that's recent or to come, and who acts on it, which is usually whoever made it.
fn Game.any_booking(edit self) -> (Work, Person)? {
  recent =
    @model.booked.filter(it => it.end > @model.now - @scale.booking).sorted_by(it => it.start)
  if recent.is_empty() { return none }
  under_way = recent.filter(it => it.start <= @model.now < it.end)
  choices = if under_way.is_empty() or @dice.below(2) == 0 { recent } else { under_way }
  held = copy choices[@dice.below(choices.size)]
  if @dice.below(3) == 0 { return (held, @any_person()) }
  (held, try @people.first_where(it => it.id == held.person))
}

// Most starts are close to an edge: the present, another booking, the end of its rest, or midnight.
fn Game.any_start(edit self) -> Int {
  Compressor { longest_run, rest, .. } = @model.figures
  minute = match (@dice.below(14), @any_booking()) {
    (0, _) => @model.now - @dice.below(10)
    (1..=5, some((held, _))) => held.start - longest_run + @dice.below(2 * longest_run)
    (6..=7, some((held, _))) => held.end + rest + @dice.below(5)
    (8..=9, _) => next_midnight(@model.now) - @dice.below(2)
    else => @model.now + @dice.below(@scale.ahead)
  }

  minute / 5 * 5
}

fn Game.any_work(edit self, person: Person, tool: Str, start: Int) -> Work {
  end = min(start + 5 + 5 * @dice.below(@scale.booking / 5), next_midnight(start))
  Work { id: "", person: person.id, tool, start, end, draw: @model.draws.get(tool) else never }
}

fn next_midnight(minute: Int) -> Int { (minute / 1440 + 1) * 1440 }
fn span_of(work: Work) -> Span { Span { start: work.start, end: work.end } }
fn plan_of(work: Work) -> Plan { Plan(work.tool, span_of(work), work.specimen) }

fn stint_of(work: Work) -> Stint {
  Stint { preparator_id: work.person, tool_id: work.tool, span: span_of(work), draw: work.draw }
}

// Expects the server to have answered as the model did, and moves the model on.
fn Game.compare(edit self, status: Int, expected: Model?, refusal: Int = 400) {
  expect status == if expected is none { refusal } else { 200 }
  if expected is some(next) { @model = next }
}

// The page has only the sheet of the booking's day to go by.
fn Game.compare_forecast(self, wanted: Work, replacing: Work?, expected: Model?) {
  if @model.out_of_service.has(wanted.tool) { return }
  Sheet { compressor, hours, now, entries, .. } = sheet_at(@owner(), wanted.start)
  schedule = Schedule { compressor, hours, now, stints: entries.map(it => it.stint) }
  expect (schedule.refusal(stint_of(wanted), replacing.map(stint_of)) is none)
    == (expected is not none)
}

fn Game.compare_day(self, minute: Int) {
  (sheet, from) = (sheet_at(@owner(), minute), minute / 1440 * 1440)
  expect (sheet.now, sheet.hours, sheet.compressor) == (@model.now, @model.hours, @model.figures)
  listed = sheet.entries.filter(it => from <= it.stint.span.start < from + 1440)
  booked = @model.booked.filter(it => from <= it.start < from + 1440)
  expect Map.of(listed, it => (it.id, it.stint)) == Map.of(booked, it => (it.id, stint_of(it)))

  drawn = sheet.week.first_where(it => it.day == sheet.day)?.runs else never
  expect drawn.filter(it => it.end > @model.now).map(it => (Int(it.start), Int(it.end)))
    == @model.runs().filter(((start, end)) => start < from + 1440 and end > max(from, @model.now))
}

// This also finds any change to the past.
fn Game.compare_logs(self) {
  for person in @people {
    mine = person.client.send(Server.sheets.mine())
    booked = @model.booked.filter(it => it.person == person.id)
    expect Map.of(mine.done + mine.coming, it => (it.id, it.stint))
      == Map.of(booked, it => (it.id, stint_of(it)))
    told = @model.told.filter(it => it.0 == person.id).map(it => it.1)
    expect Set.of(person.client.send(Server.notices.mine()).map(it => it.booking_id))
      == Set.of(told)
  }
}

fn Game.note(edit self, case: Str, has_come_up: Bool) {
  if has_come_up { @met.add(case) }
}

fn Game.reserve(edit self, from: Int? = none) {
  (person, tool, start) = (@any_person(), @any_tool(), from else @any_start())
  var wanted = @any_work(person, tool, start)
  @compare_forecast(wanted, none, @model.reserve(wanted))
  reply = person.client.post_call(Server.bookings.reserve(plan_of(wanted)))
  is_booked = reply.status() == 200
  if is_booked { wanted.id = reply.text_at("") }

  run = Model { ..@model, booked: @model.booked + [wanted] }.runs()
      .first_where(it => it.1 >= wanted.end)
    else never
  crosses_midnight = run.0 / 1440 < (run.1 - 1) / 1440
  @note("a run across midnight", crosses_midnight and is_booked)
  lacks_rest = not is_booked
    and Model { ..@model, figures: Compressor { ..@model.figures, rest: 1 } }.reserve(wanted)
      is not none
  @note("a pause that's too short, near midnight", crosses_midnight and lacks_rest)
  @note("a pause that's too short for a rest of hours", @model.figures.rest > 120 and lacks_rest)
  @note("a booking for a tool that's out of service", @model.out_of_service.has(tool))
  @compare(reply.status(), @model.reserve(wanted))
}

fn Game.change(edit self) {
  (held, person) = @any_booking() else return
  tool = if @dice.below(4) == 0 { @any_tool() } else { held.tool }
  var wanted = Work { ..@any_work(person, tool, @any_start()), id: held.id }

  // Most changes only move the end a little.
  if @dice.below(3) > 0 {
    wanted.start = held.start
    wanted.end =
      (held.end - 15 + 5 * @dice.below(7)).clamp(held.start + 5, next_midnight(held.start))
  }

  expected = @model.change(held, wanted)
  is_offered = person.id == held.person and held.end > @model.now
  if is_offered { @compare_forecast(wanted, held, expected) }
  @note("a change to a booking that has begun", held.start <= @model.now and expected is not none)
  call = Server.bookings.change(held.id, Edit.of(plan_of(held), plan_of(wanted)))
  @compare(
    person.client.post_call(call).status(),
    expected,
    refusal: if is_offered { 400 } else { 403 },
  )
}

fn Game.cancel_or_finish(edit self) {
  (held, person) = @any_booking() else return
  slot = Seen.of(Slot { id: held.id, tool_id: held.tool, span: span_of(held) })
  (call, expected) = if @dice.below(2) == 0 {
    (Server.bookings.cancel(slot), @model.cancel(person.id, held))
  } else {
    (Server.bookings.finish(slot), @model.finish(person.id, held))
  }

  @compare(person.client.post_call(call).status(), expected, refusal: 403)
}

fn Game.set_figures(edit self) {
  figures = Compressor {
    supply: 60 + 10 * @dice.below(7),
    longest_run: @scale.run - @dice.below(@scale.run * 2 / 3),
    rest: 1 + @dice.below(@scale.rest),
  }

  expected = @model.set_figures(figures)
  @note("figures that are too tight", expected is none)
  call = Server.workshop.set_compressor(Edit.of(some(@model.figures), figures))
  @compare(@owner().post_call(call).status(), expected)
}

fn Game.set_hours(edit self, hours: Hours) {
  @note(
    "hours that leave a booking outside",
    @model.booked.any(it => it.start > @model.now and it.start % 1440 < hours.opens),
  )
  call = Server.workshop.set_hours(Edit.of(@model.hours, hours))
  @compare(@owner().post_call(call).status(), Model { ..@model, hours })
}

fn Game.any_hours(edit self) -> Hours {
  if @dice.below(2) == 0 { return Hours { opens: 0, closes: 1440 } }
  marks = min(@scale.ahead / 3, 600) / 5
  Hours { opens: 5 * @dice.below(marks), closes: 1440 - 5 * @dice.below(marks) }
}

fn Game.set_draw(edit self) {
  (tool, draw) = (@any_booking().map(it => it.0.tool) else @any_tool(), 10 + 10 * @dice.below(9))
  saved = @owner().send(Server.tools.list()).first_where(it => it.id == tool)?.details else never
  expected = @model.set_draw(tool, draw)
  @note(
    "a new draw that reaches a booking",
    expected is some(next) and next.booked != @model.booked,
  )
  @note("a new draw that's refused", expected is none)
  call = Server.tools.change(tool, Edit.of(saved, ToolDetails { ..saved, draw }))
  @compare(@owner().post_call(call).status(), expected)
}

// Puts back the tool that's out of service, or else takes one out.
fn Game.set_in_service(edit self) {
  is_put_back = not @model.out_of_service.is_empty()
  tool = if is_put_back { copy @model.out_of_service[0] } else { @any_tool() }
  expected = @model.set_in_service(@people[0].id, tool, is_put_back)
  @note(
    "a tool that's withdrawn with bookings",
    expected is some(next) and next.booked != @model.booked,
  )
  @compare(@owner().post_call(Server.tools.set_in_service(tool, is_put_back)).status(), expected)
}

fn Game.disable_briefly(edit self) {
  index = 1 + @dice.below(@people.size - 1)
  Person { id, name, .. } = copy @people[index]
  for is_disabled in [true, false] { @owner().send(Server.people.set_disabled(id, is_disabled)) }
  @people[index].client = signed_in(name)
  @model = @model.cancel_coming(@people[0].id, it => it.person == id)
}

// Morocco is on GMT in these scenes. Calls take a little time, so this waits for a minute's start.
fn Game.wait_until(edit self, minute: Int) {
  wait(Moment.epoch() + 1m * minute - Clock.now())
  @model.now = minute
}

fn Game.wait_for_a_start_or_end(edit self) {
  edges = @model.booked.map(it => if it.start > @model.now { it.start } else { it.end })
  @wait_until(edges.filter(it => it > @model.now).min() else return)
}

fn Game.take_a_step(edit self) {
  match @dice.below(60) {
    0..=2 => @wait_until(@model.now + 1 + @dice.below(@scale.ahead / 12))
    3..=4 => @wait_for_a_start_or_end()
    5..=9 => @set_figures()
    10..=12 => @set_hours(@any_hours())
    13..=16 => @set_draw()
    17..=19 => @set_in_service()
    20 => @disable_briefly()
    21..=26 => @cancel_or_finish()
    27..=35 => @change()
    else => @reserve()
  }

  @compare_day(@model.now + @dice.below(@scale.ahead))
}

fn Game.set_clock(edit self, minute: Int) {
  move_clock(1m * (minute - @model.now))
  @model.now = minute
}

// Sets the clock back into each booking since `first`, has the owner finish it, and then puts the
// clock right.
fn Game.finish_with_the_clock_set_back(edit self, first: Int) {
  true_time = @model.now
  for held in @model.booked.filter(it => it.start >= first).sorted_by(it => -it.start) {
    minute = (held.start + held.end) / 2

    // The store's time stands still through a step back of up to a minute.
    if minute >= @model.now - 1 { continue }
    @set_clock(minute)
    expected = @model.finish(@people[0].id, held)
    @note("a Finish that's refused for the clock", expected is none)
    @note(
      "a Finish that works despite the clock",
      expected is some(next) and not next.booked.has(held),
    )
    slot = Seen.of(Slot { id: held.id, tool_id: held.tool, span: span_of(held) })
    @compare(@owner().post_call(Server.bookings.finish(slot)).status(), expected)
  }

  @set_clock(true_time)
}

fn Game.latest(self) -> Int {
  max(@model.booked.map(it => it.end).max() else 0, @model.now)
}

// Each round begins before a midnight, once the last round's bookings are over.
fn Game.begin_a_round(edit self, scale: Scale) {
  @scale = scale
  @wait_until(next_midnight(@latest()) + 1440 - min(scale.ahead / 2, 720))
  @set_hours(Hours { opens: 0, closes: 1440 })
  @set_figures()
}

fn Game.play_a_round(edit self, scale: Scale) {
  first = @latest()
  @begin_a_round(scale)
  for _ in 0..150 { @take_a_step() }
  @finish_with_the_clock_set_back(first)
  @compare_logs()
}

test "the server allows just what a slow model does" with scenarios {
  set_time_limit(5m)
  play(() => {
    var game = Game(each(0..6))
    for scale in Scale.all[..] + Scale.all { game.play_a_round(scale) }

    // So that a change to the dice can't quietly leave these out.
    for case in [
      "a run across midnight",
      "a pause that's too short, near midnight",
      "a pause that's too short for a rest of hours",
      "a booking for a tool that's out of service",
      "a change to a booking that has begun",
      "figures that are too tight",
      "hours that leave a booking outside",
      "a new draw that reaches a booking",
      "a new draw that's refused",
      "a tool that's withdrawn with bookings",
      "a Finish that's refused for the clock",
      "a Finish that works despite the clock",
    ] {
      expect game.met.has(case)
    }
  })
}

fn Game.any_choices(edit self) -> Choices {
  Hours { opens, closes } = @any_hours()
  day_off = Weekday.all[@dice.below(7)]
  Choices {
    tool_id: @any_tool(),
    weekdays: Weekday.all.filter(it => it != day_off),
    from: opens,
    until: closes,
    shortest: if @dice.below(6) == 0 {
      @scale.run + 5
    } else {
      5 + 5 * @dice.below(@scale.booking / 5)
    },
  }
}

// Plans a new job or the rest of a short one, and books it, sometimes after the book has moved on.
fn Game.plan_a_job(edit self) {
  short = @model.jobs.last_where(it => not it.is_ended and @model.missing(it) > 0)
  is_new = short is none or @dice.below(2) == 0
  var planned = if short is some(it) and not is_new {
    copy it
  } else {
    Undertaking { id: "new", person: @any_person().id, needed: 5 + 5 * @dice.below(@scale.run / 2) }
  }

  (missing, choices) = (@model.missing(planned), @any_choices())
  if @model.out_of_service.has(choices.tool_id) { return }
  first_day = day_of(@model.now + @dice.below(@scale.ahead))
  expected = @model.propose(planned.person, missing, first_day.day_number(), choices)
  sittings = @client_of(planned.person).send(Server.proposals.propose(missing, first_day, choices))
  expect sittings.map(it => it.span()) == expected.map(span_of)
  expect sittings.is_empty() or @model.book_for(planned, missing, expected) is not none
  @note("a last sitting that comes earlier", expected != expected.sorted_by(it => it.start))
  @note("a job that doesn't fit", sittings.is_empty())

  for _ in 0..@dice.below(4) { @take_a_step() }
  call = if is_new {
    @client_of(planned.person)
      .post_call(Server.jobs.book_new("Drotops", missing, choices, sittings))
  } else {
    @client_of(planned.person)
      .post_call(Server.jobs.book_the_rest(planned.id, missing, choices, sittings))
  }

  is_booked = call.status() == 200
  if is_new and is_booked { planned.id = call.text_at("") }
  @note("a proposal that's out of date", not is_booked and not sittings.is_empty())
  @note("the rest of a job", is_booked and not is_new)
  @compare(call.status(), @model.book_for(planned, missing, expected))

  // Only the server knows the new sittings' ids.
  saved = @client_of(planned.person).send(Server.sheets.mine()).coming
  for edit work in @model.booked {
    if work.id == "" {
      work.id = saved.first_where(it => it.stint.span == span_of(work))?.id else never
    }
  }
}

fn Game.client_of(self, id: Str) -> TestClient {
  @people.first_where(it => it.id == id)?.client else never
}

fn Game.end_a_job(edit self) {
  (held, person) = @any_booking() else return
  @end_job_from(held, person)
}

fn Game.end_job_from(edit self, held: Work, person: Person) {
  ending = copy (@model.jobs.first_where(it => it.id == held.job) else return)
  coming = @model.booked.count(it => it.job == ending.id and it.start > @model.now)
  expected = @model.end_job(person.id, ending)
  if expected is not none {
    expect person.client.send(Server.jobs.sittings_at_stake(ending.id)) == coming
  }

  @note("a job that's ended", expected is not none and coming > 0)
  @compare(
    person.client.post_call(Server.jobs.end(ending.id, coming)).status(),
    expected,
    refusal: 403,
  )
}

fn Game.compare_jobs(self) {
  for person in @people {
    listed = @model.jobs.filter(it => {
      has_work_to_come = @model.booked.any(work => work.job == it.id and work.end > @model.now)
      it.person == person.id and not it.is_ended and (@model.missing(it) > 0 or has_work_to_come)
    })

    expect person.client.send(Server.jobs.mine())
        .map(it => (it.id, Int(it.needed), (it.worked, it.booked)))
      == listed.map(it => (it.id, it.needed, @model.progress(it)))
  }
}

test "jobs are proposed, booked, followed and ended just as a slow model does it" with scenarios {
  set_time_limit(5m)
  play(() => {
    var game = Game(each(0..3))
    for scale in Scale.all {
      game.begin_a_round(scale)
      for _ in 0..80 {
        match game.dice.below(8) {
          0..=1 => game.plan_a_job()
          2 => game.end_a_job()
          else => game.take_a_step()
        }

        game.compare_jobs()
      }

      game.compare_logs()
    }

    for case in [
      "a last sitting that comes earlier",
      "a job that doesn't fit",
      "a proposal that's out of date",
      "the rest of a job",
      "a job that's ended",
    ] {
      expect game.met.has(case)
    }
  })
}

fn Game.switch_tool(edit self) {
  (held, person) = @any_booking() else return
  if held.start <= @model.now and @dice.below(8) == 0 { @end_job_from(held, person) }
  (tool, is_offered) = (@any_tool(), @model.may_switch(person.id, held))
  shown = sheet_at(person.client, held.start).entries.first_where(it => it.id == held.id) else never
  expect shown.actions.has(:switch_tool) == is_offered
  reply = person.client.post_call(Server.bookings.switch_tool(seen(shown), tool))
  id = if reply.status() == 200 { reply.text_at("") } else { "" }
  expected = @model.switch_tool(person.id, held, tool, id)
  if expected is some(next) { expect next.runs() == @model.runs() }
  @note("a sitting that's switched", expected is not none and held.job is not none)
  @note("a booking that's about to end", reply.contains("about to end"))
  @note("a job that has ended", reply.contains("job has been ended"))
  @note("a tool that's taken", reply.contains("Someone else has that tool"))
  @note("too little air", reply.contains("enough air"))
  @compare(reply.status(), expected, refusal: if is_offered { 400 } else { 403 })
  @compare_day(@model.now)
}

test "tools are switched just as a slow model does it" with scenarios {
  set_time_limit(5m)
  play(() => {
    var game = Game(each(0..3))
    for scale in Scale.all {
      game.begin_a_round(scale)
      for _ in 0..200 {
        match game.dice.below(20) {
          0 => game.plan_a_job()
          1..=2 => game.wait_for_a_start_or_end()
          3..=9 => game.switch_tool()
          10..=13 => game.reserve(from: game.model.now / 5 * 5 + 5)
          else => game.take_a_step()
        }

        game.compare_jobs()
      }

      game.compare_logs()
    }

    for case in [
      "a sitting that's switched",
      "a booking that's about to end",
      "a job that has ended",
      "a tool that's taken",
      "too little air",
    ] {
      expect game.met.has(case)
    }
  })
}

test "the longest booking is found in its first and last minutes, and not outside them" {
  stint = Stint { preparator_id: "ann", tool_id: "pen", span: between("24:00", "48:00"), draw: 30 }
  var db = State {}
  db.bookings.put("all day", Booking { stint, specimen: "" })
  found = ["23:59", "24:00", "47:59", "48:00"].map(
    it => during(db, Span { start: at(it), end: at(it) + 1 }).size
  )
  expect found == [0, 1, 1, 0]
}
