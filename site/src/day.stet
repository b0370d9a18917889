// What the page works out from a day's sheet.
import ../../share/air { Stint }
import ../../share/minutes { day_of, Span, whole_day }
import ../../share/plan { Plan }
import ../../share/runs { runs }
import ../../share/schedule { Hours, Schedule }
import ../../src/sheets { Sheet }
import ../../src/tools { Tool }
import ./openings { Opening, openings }

pub fn stints_of(sheet: Sheet) -> List<Stint> { sheet.entries.map(entry => entry.stint) }

pub fn usable_tools(sheet: Sheet) -> List<Tool> { sheet.tools.filter(tool => tool.is_in_service) }

pub fn schedule_of(sheet: Sheet) -> Schedule {
  Schedule {
    compressor: sheet.compressor,
    hours: sheet.hours,
    now: sheet.now,
    stints: stints_of(sheet),
  }
}

// Gives the runs that fall on the sheet's day, if only in part.
pub fn runs_of(sheet: Sheet) -> List<Span> {
  runs(stints_of(sheet), sheet.compressor.rest).filter(run => run.overlaps(whole_day(sheet.day)))
}

pub fn openings_of(sheet: Sheet) -> List<Opening> {
  schedule = schedule_of(sheet)
  usable_tools(sheet)
    .flat_map(tool => openings(schedule, sheet.day, tool.id, tool.details.draw, sheet.viewer_id))
}

// Gives a plan for the form to begin with. It's the earliest opening that's worth sitting down for,
// or else the start of the next day that's still to come.
pub fn first_suggestion(sheet: Sheet, found: [Opening]) -> Plan {
  worthwhile = found.filter(
    it => it.kind is not :beside_you
      and it.span.length() >= min(15, sheet.compressor.longest_run / 2)
  )
  if worthwhile.min_by(it => it.span.start) is some(first) {
    return Plan(first.tool_id, first.span)
  }

  Hours { opens, closes } = sheet.hours
  later_day = max(sheet.day, day_of(sheet.now))
  Plan {
    tool_id: usable_tools(sheet)[0].id,
    day: later_day.plus_days(1) else later_day,
    from: opens,
    until: min(opens + 60, closes),
  }
}

// Gives the number of the tool's color in timeline.css.
pub fn color_of(sheet: Sheet, tool_id: Str) -> Int {
  (sheet.tools.find_where(tool => tool.id == tool_id) else panic("a sheet lists every tool")) % 6
}
