// The bench book, a day at a time.
import icons { Icon }
import router
import time { Date }
import ../../share/minutes { day_of, day_text }
import ../../share/plan { Plan }
import ../../src/account
import ../../src/sheets { Sheet }
import ./booking_dialog { ChangeBookingDialog, NewBookingDialog }
import ./day { first_suggestion, openings_of, usable_tools }
import ./day_figures { DayFigures }
import ./job_dialog { JobDialog }
import ./layout { Shell }
import ./notice_board { NoticeBoard }
import ./openings { Opening }
import ./room_finder { RoomFinder }
import ./run_list { RunList }
import ./switch_dialog { SwitchDialog }
import ./timeline { Timeline }
import ./trilobite { Trilobite }
import ./week_strip { WeekStrip }

view BookScreen(day: Date? = none) at "/" in Shell {
  live sheet = await Server.sheets.of_day(day)
  live viewer = await Server.account.viewer()

  <main class="flow book">
    <NoticeBoard/>
    if @sheet is some(sheet) and not sheet.tools.is_empty() {
      <DaySheet sheet={sheet}/>
    } else {
      <NotSetUp is_owner={@viewer.is_owner}/>
    }
  </main>
}

view DaySheet(sheet: Sheet) {
  var suggested: Plan? = none
  var changing_id: Text? = none
  var switching_id: Text? = none
  var is_planning_job = false
  live found = openings_of(sheet)

  fn suggest(opening: Opening) { @suggested = Plan(opening.tool_id, opening.span) }

  <title>"{day_text(sheet.day)} · Bench Book"</title>
  <header>
    <hgroup>
      <h1>{day_text(sheet.day)}</h1>
      <p>
        "{distance_text(time.days_between(day_of(sheet.now), sheet.day))} · open {sheet.hours.text()}"
      </p>
    </hgroup>
    <DayPicker day={sheet.day}/>
    <button disabled={usable_tools(sheet).is_empty()} on.click={@is_planning_job = true}>
      <Icon name={icons.calendar_range}/>"Book a job"
    </button>
    <button
      class="primary"
      disabled={usable_tools(sheet).is_empty()}
      on.click={@suggested = first_suggestion(sheet, @found)}
    >
      <Icon name={icons.plus}/>"Book a tool"
    </button>
  </header>
  <WeekStrip sheet={sheet}/>
  <DayFigures sheet={sheet}/>
  <Timeline sheet={sheet} found={@found} on.pick={suggest(value)}/>
  <div class="columns">
    <section class="wide">
      <h2>"Runs and bookings"</h2>
      <RunList sheet={sheet} on.change={@changing_id = value} on.switch={@switching_id = value}/>
    </section>
    <section>
      <h2>"Room to work"</h2>
      <RoomFinder sheet={sheet} found={@found} on.pick={suggest(value)}/>
    </section>
  </div>
  if sheet.entries.first_where(it => it.id == @changing_id) is some(entry) {
    <ChangeBookingDialog sheet={sheet} entry={entry} on.close={@changing_id = none}/>
  }
  if sheet.entries.first_where(it => it.id == @switching_id) is some(entry) {
    <SwitchDialog
      key={entry.id}
      entry={entry}
      tools={sheet.tools}
      now={sheet.now}
      on.close={@switching_id = none}
    />
  }
  if @suggested is some(plan) {
    <NewBookingDialog sheet={sheet} suggested={plan} on.close={@suggested = none}/>
  }
  if @is_planning_job {
    <JobDialog sheet={sheet} on.close={@is_planning_job = false}/>
  }
}

fn distance_text(days: Int) -> Text {
  match days {
    -1 => "Yesterday"
    0 => "Today"
    1 => "Tomorrow"
    else => if days < 0 { "{-days} days ago" } else { "In {days} days" }
  }
}

view DayPicker(day: Date) {
  <div class="row day-picker">
    <a class="button ghost" href="/">"Today"</a>
    <input
      type="date"
      aria-label="Go to a day"
      value={day}
      on.change={router.step("/?day={value}")}
    />
  </div>
}

view NotSetUp(is_owner: Bool) {
  <div class="empty not-set-up">
    <Trilobite/>
    <h1>"The book isn't open yet"</h1>
    if is_owner {
      <p>"Enter the compressor's figures and add its tools. Then invite your preparators."</p>
      <a class="button primary" href="/workshop">
        <Icon name={icons.wrench}/>"Set up the workshop"
      </a>
    } else {
      <p>"You can book once the owner has entered the compressor's figures and its tools."</p>
    }
  </div>
}
