// A slow and plain bench book, written from NOTES.md, for book.tests to compare the server with. It
// keeps every booking in one list, walks them a minute at a time, and calls none of the app's code.
// Each change gives the book as it would then be, or none if it's refused.
import ../share/compressor { Compressor }
import ../share/job { Choices }
import ../share/schedule { Hours }

pub data Work {
  id: Text,
  person: Text,
  tool: Text,
  start: Int,
  end: Int,
  draw: Int,
  specimen: Text = "",
  job: Text? = none,
}

pub data Undertaking { id: Text, person: Text, needed: Int, is_ended: Bool = false }

pub data Model {
  now: Int,
  figures: Compressor,
  hours: Hours,
  staff: List<Text>,
  draws: Map<Text, Int>,  // by tool
  out_of_service: List<Text> = [],
  booked: List<Work> = [],
  jobs: List<Undertaking> = [],
  told: List<(Text, Text)> = [],  // who has a notice, and about which booking
}

pub fn Model.reserve(self, wanted: Work) -> Model? {
  if not @may_start(wanted) or not @is_open_for(wanted) { return none }
  Model { ..self, booked: @booked + [wanted] }.if_possible()
}

pub fn Model.change(self, held: Work, wanted: Work) -> Model? {
  is_in_time = if held.start > @now {
    @may_start(wanted)
  } else {
    (wanted.start, wanted.tool) == (held.start, held.tool) and min(held.end, wanted.end) > @now
  }

  is_open = @is_open_for(wanted) or (held.start <= wanted.start and wanted.end <= held.end)
  if wanted.person != held.person or not is_in_time or not is_open { return none }
  Model {
    ..self,
    booked: @booked.filter(it => it != held) + [Work { ..wanted, job: held.job }],
  }.if_possible()
}

pub fn Model.cancel(self, caller: Str, held: Work) -> Model? {
  if held.start <= @now or not @may_end(caller, held) { return none }
  @cancel_coming(caller, it => it == held)
}

pub fn Model.finish(self, caller: Str, held: Work) -> Model? {
  if not @is_under_way(held) or not @may_end(caller, held) { return none }
  finished = Work { ..held, end: (@now / 5 + 1) * 5 }
  var next = Model { ..self, booked: @booked.filter(it => it != held) + [finished] }
  if finished != held and not next.has_air_and_tool_for(finished) { return none }
  if finished != held and caller != held.person { next.told.push((held.person, held.id)) }
  next
}

pub fn Model.may_switch(self, caller: Str, held: Work) -> Bool {
  caller == held.person
    and @is_under_way(held)
    and held.end - @now > 5
    and not @jobs.any(it => it.id == held.job and it.is_ended)
}

// `id` is the second booking's.
pub fn Model.switch_tool(self, caller: Str, held: Work, tool: Str, id: Str) -> Model? {
  if not @may_switch(caller, held) or tool == held.tool { return none }
  first = Work { ..held, end: (@now / 5 + 1) * 5 }
  second = Work { ..held, id, tool, start: first.end, draw: try @draws.get(tool) }
  Model { ..self, booked: @booked.filter(it => it != held) + [first, second] }.if_possible()
}

pub fn Model.set_figures(self, figures: Compressor) -> Model? {
  Model { ..self, figures }.if_possible()
}

pub fn Model.set_draw(self, tool: Str, draw: Int) -> Model? {
  if @draws.get(tool) != draw and @is_in_use(tool) { return none }
  var next = copy self
  next.draws[tool] = draw
  for edit work in next.booked {
    if work.tool == tool and work.start > @now { work.draw = draw }
  }

  next.if_possible()
}

pub fn Model.set_in_service(self, caller: Str, tool: Str, is_in_service: Bool) -> Model? {
  var next = Model { ..self, out_of_service: @out_of_service.filter(it => it != tool) }
  if is_in_service { return next }
  if @is_in_use(tool) { return none }
  next.out_of_service.push(tool)
  next.cancel_coming(caller, it => it.tool == tool)
}

pub fn Model.cancel_coming(self, caller: Str, is_affected: fn(Work) -> Bool) -> Model {
  lost = @booked.filter(it => it.start > @now and is_affected(it))
  Model {
    ..self,
    booked: @booked.filter(it => not lost.has(it)),
    told: @told + lost.filter(it => it.person != caller).map(it => (it.person, it.id)),
  }
}

// Gives a job's sittings, in the order that the ticket finds them. `first_day` counts from 1970.
pub fn Model.propose(
  self,
  person: Str,
  needed: Int,
  first_day: Int,
  choices: Choices,
) -> List<Work> {
  var found = List<Work>(), left = needed
  while left > 0 {
    so_far = Model { ..self, booked: @booked + found }
    var next = so_far.earliest(person, min(choices.shortest, left), first_day, choices) else break
    while next.end - next.start < left
        and so_far.suits(Work { ..next, end: next.end + 5 }, choices) {
      next.end += 5
    }

    left -= next.end - next.start
    found.push(next)
  }

  found
}

fn Model.earliest(self, person: Str, length: Int, first_day: Int, choices: Choices) -> Work? {
  draw = @draws.get(choices.tool_id) else never
  for start in first_day * 1440..(@now / 1440 + 91) * 1440 by 5 {
    wanted = Work { id: "", person, tool: choices.tool_id, start, end: start + length, draw }
    if start > @now and @suits(wanted, choices) { return wanted }
  }

  none
}

// 1970 began on a Thursday.
const weekdays: [Str] = [
  "thursday", "friday", "saturday", "sunday", "monday", "tuesday", "wednesday",
]

fn Model.suits(self, wanted: Work, choices: Choices) -> Bool {
  day = wanted.start / 1440
  if wanted.start < day * 1440 + choices.from or day * 1440 + choices.until < wanted.end {
    return false
  }

  if not choices.weekdays.any(it => it.name == weekdays[day % 7]) { return false }

  // No run and rest together last over two days, and walking 90 for each mark would be too slow.
  nearby = @booked.filter(it => (it.start / 1440 - day).abs() <= 3)
  Model { ..self, booked: nearby, told: [] }.reserve(wanted) is not none
}

// Gives the minutes that a job has worked, and those that it still has booked.
pub fn Model.progress(self, job: Undertaking) -> (Int, Int) {
  var worked = 0, to_come = 0
  for work in @booked.filter(it => it.job == job.id) {
    for minute in work.start..work.end {
      if minute < @now { worked += 1 } else { to_come += 1 }
    }
  }

  (worked, to_come)
}

pub fn Model.missing(self, job: Undertaking) -> Int {
  (worked, to_come) = @progress(job)
  job.needed - worked - to_come
}

// Books a new job's sittings, or the rest of an old one's.
pub fn Model.book_for(self, job: Undertaking, missing: Int, sittings: [Work]) -> Model? {
  if sittings.is_empty() or missing != @missing(job) { return none }
  var next = copy self
  if not @jobs.has(job) { next.jobs.push(job) }
  for sitting in sittings {
    draw = @draws.get(sitting.tool) else never
    next = try next.reserve(Work { ..sitting, draw, specimen: "Drotops", job: job.id })
  }

  next
}

pub fn Model.end_job(self, caller: Str, job: Undertaking) -> Model? {
  has_coming = @booked.any(it => it.job == job.id and it.start > @now)
  if caller != job.person and not (@staff.has(caller) and has_coming) { return none }
  ended = @jobs.map(it => Undertaking { ..it, is_ended: it.is_ended or it == job })
  Model { ..self, jobs: ended }.cancel_coming(caller, it => it.job == job.id)
}

// Gives each run's first minute and its end.
pub fn Model.runs(self) -> List<(Int, Int)> {
  var found = List<(Int, Int)>(), idle_for: Int = @figures.rest
  (first, air) = @air_by_minute()
  for offset, drawn in air {
    if drawn == 0 {
      idle_for += 1
      continue
    }

    if idle_for >= @figures.rest { found.push((first + offset, 0)) }
    found[found.size - 1].1 = first + offset + 1
    idle_for = 0
  }

  found
}

// Gives the book's first minute, and the air that's drawn in each one from then until its last.
fn Model.air_by_minute(self) -> (Int, List<Int>) {
  first = @booked.map(it => it.start).min() else 0
  var air = List.filled((@booked.map(it => it.end).max() else 0) - first, 0)
  for work in @booked {
    for minute in work.start..work.end { air[minute - first] += work.draw }
  }

  (first, air)
}

// Gives this book if the compressor, the tools and the people can do what's in it from now on.
fn Model.if_possible(self) -> Model? {
  (first, air) = @air_by_minute()
  for offset, drawn in air {
    if first + offset >= @now and drawn > @figures.supply { return none }
  }

  if @runs().any(((start, end)) => end > @now and end - start > @figures.longest_run) {
    return none
  }

  for work in @booked {
    if work.end > @now and @out_of_service.has(work.tool) { return none }
    at_its_start = @booked.filter(it => it.start <= work.start and work.start < it.end)
    if at_its_start.count(it => it.tool == work.tool or it.person == work.person) > 1 {
      return none
    }
  }

  self
}

// Whether what's left of this work is possible, which it is unless the clock has been set back.
fn Model.has_air_and_tool_for(self, work: Work) -> Bool {
  (first, air) = @air_by_minute()
  @draws.get(work.tool) == work.draw
    and not @out_of_service.has(work.tool)
    and air[@now - first..work.end - first].all(drawn => drawn <= @figures.supply)
    and not @runs()
      .any(((start, end)) => start <= @now < end and end - start > @figures.longest_run)
}

fn Model.may_start(self, wanted: Work) -> Bool {
  wanted.start > @now - 5 and wanted.start / 1440 <= @now / 1440 + 90
}

fn Model.is_open_for(self, wanted: Work) -> Bool {
  @hours.opens <= wanted.start % 1440 and (wanted.end - 1) % 1440 < @hours.closes
}

fn Model.may_end(self, caller: Str, held: Work) -> Bool {
  caller == held.person or @staff.has(caller)
}

fn Model.is_under_way(self, work: Work) -> Bool { work.start <= @now < work.end }

fn Model.is_in_use(self, tool: Str) -> Bool {
  @booked.any(it => it.tool == tool and @is_under_way(it))
}
