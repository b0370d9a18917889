// The day on which a scene starts, just after 09:00.
pub const monday = Date { year: 2027, month: 3, day: 1 }
pub const tuesday = Date { year: 2027, month: 3, day: 2 }

// Reads a time such as "09:30". Hours past 24 run on into the next day.
pub fn clock(text: Str) -> Int {
  (hours, some(rest)) = text.cut(':') else panic("write a time as 09:30")
  (hours.to_int() else never) * 60 + (rest.to_int() else never)
}

pub fn at(text: Str) -> Minute { midnight(monday) + clock(text) }
pub fn between(from: Str, until: Str) -> Span { Span { start: at(from), end: at(until) } }

test "times and lengths are written as the workshop reads them" {
  expect between("00:00", "09:05").text() == "00:00–09:05"
  expect between("23:30", "24:00").text() == "23:30–24:00"
  expect [0, 45, 60, 135].map(length_text) == ["0 min", "45 min", "1 h", "2 h 15 min"]
}

test "a span names its days, unless it's all on the one that's being shown" {
  expect between("23:30", "24:00").text_for(monday) == "23:30–24:00"
  expect between("23:30", "24:00").text_for(tuesday) == "23:30–24:00 on Monday 1 March"
  expect between("23:30", "24:05").text_for(each(monday, tuesday))
    == "23:30 on Monday to 00:05 on Tuesday"
  expect end_text_for(monday, at("24:00")) == "24:00"
}

test "a day has its first and last minutes" (day: Date) {
  expect day_of(whole_day(day).start) == day and day_of(whole_day(day).end - 1) == day
}

test "the last mark is the one that has just gone by" {
  expect last_mark(at(each("09:00", "09:04"))) == at("09:00")
}

test "the next mark is still to come, even in a mark's own minute" {
  expect next_mark(at(each("09:00", "09:04"))) == at("09:05")
}
