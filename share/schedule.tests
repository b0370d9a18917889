import ./air { stint }
import ./limits { usual }
import ./minutes { at, between }

pub fn schedule_at(now: Str, stints: [Stint]) -> Schedule {
  Schedule {
    compressor: usual,
    hours: Hours { opens: 8 * 60, closes: 18 * 60 },
    now: at(now),
    stints,
  }
}

fn answer(schedule: Schedule, wanted: Stint) -> Text {
  schedule.explain(schedule.refusal(wanted) else return "ok")
}

test "a booking can start at the mark that has just gone by, and no earlier" {
  expect answer(schedule_at("09:04", []), stint("09:00", "10:00")) == "ok"
  expect answer(schedule_at("09:05", []), stint("09:00", "10:00"))
    == "That time has passed. It's 09:05 at the workshop."
}

test "a booking lies within one day's opening hours" {
  empty = schedule_at("06:00", [])
  expect answer(empty, each(stint("08:00", "09:00"), stint("17:00", "18:00"))) == "ok"
  outside = each(stint("07:55", "09:00"), stint("17:00", "18:05"), stint("17:00", "33:00"))
  expect answer(empty, outside) == "The workshop is only open 08:00–18:00."
}

test "the book goes 90 days ahead" {
  empty = schedule_at("06:00", [])
  expect answer(empty, stint("{90 * 24 + 17}:00", "{90 * 24 + 18}:00")) == "ok"
  expect empty.refusal(stint("{91 * 24 + 8}:00", "{91 * 24 + 9}:00")) == :too_far_ahead
}

test "each clash is explained, with its figures" {
  booked = stint("10:00", "11:00", draw: 60)
  schedule = schedule_at("09:00", [booked])
  wanted = stint("10:55", "11:30")
  expect answer(schedule, wanted) == "ok"
  expect answer(schedule, Stint { ..wanted, tool_id: booked.tool_id })
    == "Someone else has that tool 10:00–11:00."
  expect answer(schedule, Stint { ..wanted, preparator_id: booked.preparator_id })
    == "You already have a booking 10:00–11:00."
  expect answer(schedule, stint("09:30", "10:30", draw: 45))
    == "There isn't enough air. At 10:00 the tools would draw 105 L/min, and the supply is 100."
  expect answer(schedule, stint("11:25", "12:05"))
    == "The compressor would run 10:00–12:05 without its 30 min rest. That's 2 h 5 min, and its limit is 2 h."
}

test "a booking that's moved doesn't clash with itself" {
  booked = stint("10:00", "12:00", draw: 100)
  moved = Stint { ..booked, span: between("11:00", "13:00") }
  expect schedule_at("09:00", [booked]).refusal(moved, replacing: booked) is none
}

test "only the end of a booking that has begun can be changed, and only until it's over" {
  booked = stint("10:00", "11:00")
  schedule = schedule_at("10:30", [booked])
  longer = Stint { ..booked, span: between("10:00", "12:00") }
  expect schedule.refusal(longer, replacing: booked) is none
  expect schedule.refusal(Stint { ..booked, tool_id: "other" }, replacing: booked) == :has_begun
  expect schedule.refusal(Stint { ..booked, span: between("10:30", "12:30") }, replacing: booked)
    == :has_begun
  expect schedule.refusal(Stint { ..booked, span: between("10:00", "10:30") }, replacing: booked)
    == :has_passed
  expect schedule_at("11:00", [booked]).refusal(longer, replacing: booked) == :has_passed
}

test "a booking that new hours have left outside can be shortened, but not lengthened" {
  booked = stint("18:00", "19:00")
  schedule = schedule_at("09:00", [booked])
  expect schedule.refusal(Stint { ..booked, span: between("18:00", "18:30") }, replacing: booked)
    is none
  expect schedule.refusal(Stint { ..booked, span: between("18:00", "19:30") }, replacing: booked)
    == :closed
}
