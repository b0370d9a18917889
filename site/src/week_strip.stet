// Links to the days of a week, each with a small drawing of its runs.
import icons { Icon }
import time { Date }
import ../../share/minutes { day_of, day_text, weekday_text }
import ../../src/sheets { DayRuns, Sheet }
import ./axis { Placed }

pub view WeekStrip(sheet: Sheet) {
  <nav class="week" aria-label="Week">
    <WeekLink day={sheet.day.plus_days(-7)} label="Previous week" icon={icons.chevron_left}/>
    for summary in sheet.week { <DayLink sheet={sheet} summary={summary}/> }
    <WeekLink day={sheet.day.plus_days(7)} label="Next week" icon={icons.chevron_right}/>
  </nav>
}

view WeekLink(day: Date?, label: Str, icon: icons.Drawing) {
  if day is some(date) {
    <a class="button ghost icon" href="/?day={date}" aria-label={label}><Icon name={icon}/></a>
  }
}

view DayLink(sheet: Sheet, summary: DayRuns) {
  live day = summary.day
  live open_hours = sheet.hours.on(@day)

  <a
    class="day"
    class.today={@day == day_of(sheet.now)}
    href="/?day={@day}"
    aria-label="{day_text(@day)}, {summary.runs.size.with_noun("run", "runs")}"
    aria-current={if @day == sheet.day { "date" }}
  >
    <span><span>{weekday_text(@day).first_bytes(3)}</span>" "<b>"{@day.day}"</b></span>
    <div class="day-runs">
      for run in summary.runs key run.start { <Placed axis={@open_hours} span={run}/> }
    </div>
  </a>
}
