// What a preparator asks for when they book.
import time { Date }
import ./minutes { ClockTime, midnight, Span }

pub type Remark = Text where it.char_count() <= 80, "Keep this to 80 characters."

pub data Plan { tool_id: Text, day: Date, from: ClockTime, until: ClockTime, specimen: Remark = "" }

pub const out_of_order = "Choose an end that's after the start."

// Gives none if the times are out of order.
pub fn Plan.span(self) -> Span? {
  if @until <= @from { return none }
  Span { start: midnight(@day) + @from, end: midnight(@day) + @until }
}
