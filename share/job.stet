// What a preparator asks for when they book a whole job.
import json { Json }
import time { Date }
import ./minutes { ClockTime, mark, midnight, Span }

pub type Specimen = Text
  where not it.is_blank() and it.char_count() <= 80, "Name the specimen, in up to 80 characters."

// These two are in minutes.
pub type Needed = Int
  where mark <= it <= 200 * 60 and it % mark == 0,
    "Enter from 5 minutes to 200 hours, in five-minute steps."

pub type Shortest = Int
  where mark <= it and it % mark == 0, "Enter 5 minutes or more, in five-minute steps."

pub table Weekday | label: Str {
  monday          | "Mon"
  tuesday         | "Tue"
  wednesday       | "Wed"
  thursday        | "Thu"
  friday          | "Fri"
  saturday        | "Sat"
  sunday          | "Sun"
}

pub fn weekday_of(day: Date) -> Weekday { Weekday.all[day.weekday() - 1] }

pub type Weekdays = List<Weekday> where 1 <= it.size <= 7, "Choose at least one weekday."

// How someone would like to work. A job keeps its last choices, for booking the rest.
pub data Choices {
  tool_id: Text,
  weekdays: Weekdays,
  from: ClockTime,
  until: ClockTime,
  shortest: Shortest,
}

// Only a job's own person is sent its choices, and they made all of them.
pub Choices is Json

// The time of one of a job's bookings.
pub data Sitting { day: Date, from: ClockTime, until: ClockTime } where from < until

pub fn Sitting.length(self) -> Int { @until - @from }

pub fn Sitting.span(self) -> Span {
  Span { start: midnight(@day) + @from, end: midnight(@day) + @until }
}

pub const nothing_fits = "Nothing fits. Try a shorter sitting or more days."
pub const book_has_changed = "The book has changed. Check the new times."
