// The timeline's hours, and how things are placed along them.
import ../../share/minutes { Span, time_text, whole_day }
import ../../src/sheets { Sheet }

// Gives the whole hours that have the opening hours and all of the day's bookings in them.
pub fn axis_of(sheet: Sheet) -> Span {
  open_hours = sheet.hours.on(sheet.day)
  var start = open_hours.start, end = open_hours.end
  for entry in sheet.entries {
    span = entry.stint.span
    if span.overlaps(whole_day(sheet.day)) {
      (start, end) = (min(start, span.start), max(end, span.end))
    }
  }

  Span { start: start.floor_div(60) * 60, end: end.ceil_div(60) * 60 }
}

pub fn percent(part: Int, whole: Int) -> F64 { F64(part * 100) / F64(whole) }

// Draws its children over the part of `span` that's on the axis, if there is any.
pub view Placed(axis: Span, span: Span, children: view(), ...div) {
  live start = max(span.start, axis.start)
  live length = min(span.end, axis.end) - @start

  if @length > 0 {
    <div
      class="placed"
      style.left="{percent(@start - axis.start, axis.length())}%"
      style.width="{percent(@length, axis.length())}%"
      ...
    >
      children()
    </div>
  }
}

pub view HourLabels(axis: Span) {
  for hour in 0..axis.length() / 60 {
    start = axis.start + hour * 60
    <Placed axis={axis} span={Span { start, end: start + 60 }}>{time_text(start)}</Placed>
  }
}
