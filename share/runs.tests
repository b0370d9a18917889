import ./air { stint }

fn run_texts(stints: [Stint]) -> List<Text> { runs(stints, 20).map(run => run.text()) }

test "stints that touch or overlap are one run, whatever their order" {
  expect run_texts([stint("10:00", "11:00"), stint("09:00", "10:00"), stint("10:15", "10:30")])
    == ["09:00–11:00"]
  expect run_texts([]).is_empty()
}

test "a pause ends a run only if it's as long as the rest" {
  expect run_texts([stint("09:00", "10:00"), stint("10:19", "11:00")]) == ["09:00–11:00"]
  expect run_texts([stint("09:00", "10:00"), stint("10:20", "11:00")])
    == ["09:00–10:00", "10:20–11:00"]
}

test "the rest begins when the last tool stops, which may not be the last to start" {
  expect run_texts([stint("09:00", "11:00"), stint("09:10", "09:20"), stint("11:10", "11:30")])
    == ["09:00–11:30"]
}

test "a run goes on across midnight" {
  expect run_texts([stint("23:00", "24:00"), stint("24:10", "24:30")]) == ["23:00–00:30"]
}
