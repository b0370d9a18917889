// The book's time, which is whole minutes on the workshop's wall clock.
import time { Date }

pub const day_length = 24 * 60

// Bookings start and end on marks that are this many minutes apart.
pub const mark = 5

// A minute, counted from the start of 1970. The range has room for every Date.
pub type Minute = Int where -5_000_000_000 <= it <= 5_000_000_000

// Minutes since midnight. A day ends at 24:00.
pub type ClockTime = Int
  where 0 <= it <= day_length and it % mark == 0, "Choose a time on a five-minute mark."

// A stretch of time that includes its start and not its end, so two can touch without overlapping.
pub data Span { start: Minute, end: Minute } where start < end

pub fn Span.length(self) -> Int { @end - @start }
pub fn Span.has(self, minute: Int) -> Bool { @start <= minute < @end }

pub fn Span.covers(self, other: Span) -> Bool {
  claim result == (min(@start, other.start) == @start and max(@end, other.end) == @end)

  @start <= other.start and other.end <= @end
}

pub fn Span.overlaps(self, other: Span) -> Bool {
  claim result == (max(@start, other.start) < min(@end, other.end))

  @start < other.end and other.start < @end
}

pub type Stage = coming | under_way | over

pub fn Span.stage(self, now: Minute) -> Stage {
  if now < @start { :coming } else if now < @end { :under_way } else { :over }
}

// Gives what's left of this span at `now`, or none if it's over.
pub fn Span.left_at(self, now: Minute) -> Span? {
  if @end <= now { none } else { Span { start: max(@start, now), end: @end } }
}

pub fn midnight(day: Date) -> Minute { day.day_number() * day_length }

pub fn whole_day(day: Date) -> Span {
  claim result.start == day.day_number() * 1440 and result.end == result.start + 1440

  Span { start: midnight(day), end: midnight(day) + day_length }
}

pub fn day_of(minute: Minute) -> Date { Date.from_day_number(minute.floor_div(day_length)) }

// Gives the latest mark that isn't after `minute`.
pub fn last_mark(minute: Minute) -> Minute { minute - minute.floor_mod(mark) }

// Gives the earliest mark that's after `minute`.
pub fn next_mark(minute: Minute) -> Minute { last_mark(minute) + mark }

const weekdays: [Str] = [
  "Monday", "Tuesday", "Wednesday", "Thursday", "Friday", "Saturday", "Sunday",
]

pub fn weekday_text(day: Date) -> Str { weekdays[day.weekday() - 1] }

// Writes a date as in "Monday 1 March".
pub fn day_text(day: Date) -> Text {
  "{weekday_text(day)} {day.day} {time.month_names[day.month - 1]}"
}

// Writes minutes since midnight as in "09:05".
pub fn clock_text(since_midnight: Int) -> Text {
  "{(since_midnight / 60).zero_pad(2)}:{(since_midnight % 60).zero_pad(2)}"
}

pub fn time_text(minute: Int) -> Text { clock_text(minute.floor_mod(day_length)) }

// What ends at midnight ends at 24:00.
pub fn end_text(minute: Minute) -> Text { clock_text((minute - 1).floor_mod(day_length) + 1) }

pub fn Span.text(self) -> Text { "{time_text(@start)}–{end_text(@end)}" }

// A screen that's about one day uses these three, which name any other day that they fall on.
pub fn time_text_for(day: Date, minute: Minute) -> Text {
  time_text(minute) + other_day_text(day, minute)
}

pub fn end_text_for(day: Date, minute: Minute) -> Text {
  end_text(minute) + other_day_text(day, minute - 1)
}

pub fn Span.text_for(self, day: Date) -> Text {
  if day_of(@start) == day_of(@end - 1) { return @text() + other_day_text(day, @start) }
  "{time_text(@start)} on {weekday_text(day_of(@start))} to {end_text(@end)} on {weekday_text(day_of(@end - 1))}"
}

fn other_day_text(day: Date, minute: Minute) -> Text {
  if day_of(minute) == day { "" } else { " on {day_text(day_of(minute))}" }
}

pub fn length_text(length: Int) -> Text {
  match (length / 60, length % 60) {
    (0, left_over) => "{left_over} min"
    (hours, 0) => "{hours} h"
    (hours, left_over) => "{hours} h {left_over} min"
  }
}
