import ./air { stint }
import ./minutes { at, between }

// The tests' compressor. No two of its figures are alike, so that swapping them would show.
pub const usual = Compressor { supply: 100, longest_run: 120, rest: 30 }

fn strain_of_last(stints: [Stint]) -> Strain? {
  strain(stints, usual, stints[stints.size - 1].span)
}

test "the tools can draw all of the supply, and no more" {
  first = stint("09:30", "10:30", draw: 60)
  expect strain_of_last([first, stint("09:00", "10:00", draw: 40)]) is none
  expect strain_of_last([first, stint("09:00", "10:00", draw: 41)])
    == :short_of_air(Peak { at: at("09:30"), draw: 101 })
}

test "a run can reach the limit, and its short pauses count toward that" {
  first = stint("09:00", "10:00")
  expect strain_of_last([first, stint("10:25", "11:00")]) is none
  expect strain_of_last([first, stint("10:25", "11:01")])
    == :run_too_long(between("09:00", "11:01"))
  expect strain_of_last([first, stint("10:30", "12:30")]) is none
}

test "five minutes in the middle of a rest would join two runs" {
  stints = [stint("09:00", "10:00"), stint("10:50", "11:30"), stint("10:20", "10:25")]
  expect strain_of_last(stints) == :run_too_long(between("09:00", "11:30"))
}

test "a run from before the limit was lowered isn't held against a later one" {
  expect strain_of_last([stint("06:00", "09:00", draw: 150), stint("09:30", "10:00")]) is none
}
