// The clock on the workshop's wall. A device's own clock and time zone are never used.
import time
import tzdata
import ../share/minutes { midnight, Minute }

const morocco = tzdata.load("Africa/Casablanca") else panic("the zone is built in")

pub fn minute_at(moment: Moment) -> Minute {
  wall = morocco.to_local(moment)
  midnight(wall.date) + wall.time.hour * 60 + wall.time.minute
}

test "the wall clock follows Morocco's offset, which was an hour in January 2026" {
  late_evening = time.parse("2026-01-08T23:30:59Z") else never
  expect minute_at(late_evening) == midnight(time.Date { year: 2026, month: 1, day: 9 }) + 30
}
