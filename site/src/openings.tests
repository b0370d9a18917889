import ../../share/air { stint }
import ../../share/minutes { monday }
import ../../share/schedule { schedule_at }

fn listed(schedule: Schedule, draw: Flow, viewer_id: Str = "viewer") -> List<Text> {
  openings(schedule, monday, "tool", draw, viewer_id).map(it => "{it.span.text()} {it.kind.name}")
}

test "an empty day is offered a run at a time, from the next mark" {
  expect listed(schedule_at("13:01", []), 100)
    == ["13:05–15:05 own_run", "15:05–17:05 own_run", "17:05–18:00 own_run"]
  expect listed(schedule_at("18:00", []), 100).is_empty()
  expect listed(schedule_at("08:00", []), 101).is_empty()
}

test "around a run there's room only while there's air, and the run is within its limit" {
  schedule =
    schedule_at("14:00", [stint("15:00", "16:00", draw: 50), stint("15:30", "16:40", draw: 30)])
  expect listed(schedule, 21) == [
    "14:00–14:30 own_run",
    "14:40–15:00 longer_run",
    "15:00–15:30 alongside",
    "16:00–16:40 alongside",
    "16:40–17:00 longer_run",
    "17:10–18:00 own_run",
  ]
  expect listed(schedule, 20).has("15:00–16:40 alongside")
}

test "no opening joins two runs into one that's too long" {
  schedule = schedule_at("16:00", [stint("15:00", "16:00"), stint("16:50", "18:00")])
  expect listed(schedule, 10)
    == ["16:00–16:20 longer_run", "16:30–16:50 longer_run", "16:50–18:00 alongside"]
}

test "where the viewer is at work, the room is for someone else" {
  own = stint("16:00", "17:00")
  expect listed(
    schedule_at("16:00", [own, stint("16:30", "18:00")]),
    10,
    viewer_id: own.preparator_id,
  ) == ["16:00–17:00 beside_you", "17:00–18:00 alongside"]
}
