// A preparator's coming bookings, and a log of their bench time.
import fields
import time { Date }
import extra/data_table { DataTable }
import ../../share/minutes { day_of, day_text, length_text, Minute }
import ../../src/jobs
import ../../src/sheets { Entry }
import ../../src/tools
import ./booking_dialog { ChangeBookingDialog }
import ./entry_actions { EntryActions }
import ./job_list { JobList }
import ./layout { Shell }
import ./notice_board { NoticeBoard }
import ./switch_dialog { SwitchDialog }

view MyBookingsScreen() at "/mine" in Shell {
  live mine = await Server.sheets.mine()
  live listed_jobs = await Server.jobs.mine()
  var changing_id: Text? = none
  var switching_id: Text? = none

  <title>"My bookings"</title>
  <main class="flow">
    <NoticeBoard/>
    <header><h1>"My bookings"</h1></header>
    <JobList listed={@listed_jobs}/>
    <section>
      <h2>"Coming up"</h2>
      if @mine.coming.is_empty() {
        <div class="empty">
          <p>"You have nothing booked."</p><a class="button" href="/">"Find room in the book"</a>
        </div>
      }
      <ul class="list" tabindex="-1">
        for entry in @mine.coming {
          <ComingRow
            entry={entry}
            now={@mine.now}
            on.change={@changing_id = value}
            on.switch={@switching_id = value}
          />
        }
      </ul>
    </section>
    <BenchLog done={@mine.done} since={@mine.since}/>
    if @mine.coming.first_where(it => it.id == @changing_id) is some(entry) {
      <Changer entry={entry} on.close={@changing_id = none}/>
    }
    if @mine.coming.first_where(it => it.id == @switching_id) is some(entry) {
      <Switcher key={entry.id} entry={entry} now={@mine.now} on.close={@switching_id = none}/>
    }
  </main>
}

view ComingRow(entry: Entry, now: Minute, on.change: Text, on.switch: Text) {
  live day = day_of(entry.stint.span.start)

  <li class="entry">
    <div>
      <p><a href="/?day={@day}">"{day_text(@day)}, {entry.stint.span.text()}"</a></p>
      <small>
        {entry.tool}
        if not entry.specimen.is_blank() { " · {entry.specimen}" }
      </small>
    </div>
    <EntryActions
      entry={entry}
      day={day_of(now)}
      now={now}
      on.change={on.change(value)}
      on.switch={on.switch(value)}
    />
  </li>
}

// The dialog needs the sheet for the booking's day.
view Changer(entry: Entry, on.close) {
  live day = day_of(entry.stint.span.start)
  live fetched = Server.sheets.of_day(@day)

  if @fetched is some(some(sheet)) {
    <ChangeBookingDialog sheet={sheet} entry={entry} on.close={await on.close()}/>
  }
}

// The dialog needs the tools.
view Switcher(entry: Entry, now: Minute, on.close) {
  live fetched = Server.tools.list()

  if @fetched is some(listed) {
    <SwitchDialog entry={entry} tools={listed} now={now} on.close={await on.close()}/>
  }
}

data LogRow { id: Text, day: Date, times: Text, specimen: Text, tool: Text, minutes: Int }

LogRow is fields.Fields

fn LogRow.new(entry: Entry) -> LogRow {
  span = entry.stint.span
  LogRow {
    id: entry.id,
    day: day_of(span.start),
    times: span.text(),
    specimen: entry.specimen,
    tool: entry.tool,
    minutes: span.length(),
  }
}

view BenchLog(done: List<Entry>, since: Date) {
  live rows = done.reversed().map(entry => LogRow(entry))
  live columns = [
    data_table.column("day", "Day"),
    data_table.column("times", "Time"),
    data_table.column("specimen", "Specimen", cell_class: "wrap"),
    data_table.column("tool", "Tool", filter: true),
    data_table.column("minutes", "Length", searchable: false),
  ]
  live log = data_table.table(@rows, row => row.id, @columns)
  live total = @log.matching_rows().sum(row => row.minutes)

  <section>
    <hgroup>
      <h2>"Bench time"</h2>
      <p>
        "Your work since {day_text(since)}. Search for a specimen to see how long it has taken."
      </p>
    </hgroup>
    <DataTable
      table={@log}
      label="Bench time"
      empty="Your bookings will be listed here once they're over."
    >
      view buttons() {
        <strong class="total">"{length_text(@total)} in all"</strong>
      }
      view cell(row, field) {
        match field {
          "day" => "{day_text(row.day)}"
          "minutes" => "{length_text(row.minutes)}"
          else => "{@log.cell_text(row, field)}"
        }
      }
    </DataTable>
  </section>
}
