// What the page works out from a day's sheet.
import locale
import time { Date }
import ../../share/air { Stint }
import ../../share/minutes { Span, whole_day }
import ../../share/runs { runs }
import ../../share/schedule { Schedule }
import ../../src/sheets { Sheet }

pub fn stints_of(sheet: Sheet) -> List<Stint> { sheet.entries.map(entry => entry.stint) }

pub fn schedule_of(sheet: Sheet) -> Schedule {
  Schedule {
    compressor: sheet.compressor,
    hours: sheet.hours,
    now: sheet.now,
    stints: stints_of(sheet),
  }
}

// Gives the runs that fall on the sheet's day, if only in part.
pub fn runs_of(sheet: Sheet) -> List<Span> {
  runs(stints_of(sheet), sheet.compressor.rest).filter(run => run.overlaps(whole_day(sheet.day)))
}

// Gives the number of the tool's color in timeline.css.
pub fn color_of(sheet: Sheet, tool_id: Str) -> Int {
  (sheet.tools.find_where(tool => tool.id == tool_id) else panic("a sheet lists every tool")) % 6
}

// Writes a date as in "Monday 1 March".
pub fn day_text(day: Date) -> Text {
  "{locale.weekday_name(day.weekday())} {day.day} {locale.month_name(day.month)}"
}
