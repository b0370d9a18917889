// What a preparator asks for when they book.
import time { Date }
import ./minutes { ClockTime, day_of, midnight, Span }

pub type Remark = Text where it.char_count() <= 80, "Keep this to 80 characters."

pub data Plan { tool_id: Text, day: Date, from: ClockTime, until: ClockTime, specimen: Remark = "" }

pub fn Plan.new(tool_id: Str, span: Span, specimen: Remark = "") -> Plan {
  spec day_start = result.day.day_number() * 1440
  claim day_start + result.from == span.start and day_start + result.until == span.end
  claim result.tool_id == tool_id and result.specimen == specimen

  day = day_of(span.start)
  Plan { tool_id, day, from: span.start - midnight(day), until: span.end - midnight(day), specimen }
}

pub const out_of_order = "Choose an end that's after the start."

// Gives none if the times are out of order.
pub fn Plan.span(self) -> Span? {
  if @until <= @from { return none }
  Span { start: midnight(@day) + @from, end: midnight(@day) + @until }
}
