import ./minutes { at, between }

// Each stint has a person and a tool of its own, unless it's the same in every way.
pub fn stint(from: Str, until: Str, draw: Flow = 10) -> Stint {
  id: Text = "{from} {until} {draw}"
  Stint { preparator_id: id, tool_id: id, span: between(from, until), draw }
}

test "stints that overlap add up, and those that only touch don't" {
  stints = [
    stint("10:00", "11:00", draw: 70),
    stint("09:00", "10:00", draw: 60),
    stint("09:30", "10:30", draw: 30),
  ]
  expect ["08:59", "09:00", "09:59", "10:00", "10:30", "11:00"].map(it => drawn_at(stints, at(it)))
    == [0, 60, 90, 100, 70, 0]
  expect peak(stints, between("08:00", "12:00")) == Peak { at: at("10:00"), draw: 100 }
  expect peak(stints, between("09:45", "10:00")) == Peak { at: at("09:45"), draw: 90 }
}

test "of two equal peaks, the earlier is given" {
  stints = [stint("11:00", "12:00"), stint("09:00", "10:00")]
  expect peak(stints, between("08:00", "12:00")).at == at("09:00")
  expect peak([], between("08:00", "12:00")) == Peak { at: at("08:00"), draw: 0 }
}
