// A preparator's coming bookings, and a log of their bench time.
import fields
import locale
import time { Date }
import extra/data_table { DataTable, FilterOption, Query }
import ../../share/minutes { day_of, day_text, length_text, Minute }
import ../../src/jobs
import ../../src/sheets { Entry }
import ../../src/tools
import ./booking_dialog { ChangeBookingDialog }
import ./direction { isolated }
import ./entry_actions { EntryActions }
import ./job_list { JobList }
import ./layout { Shell }
import ./notice_board { NoticeBoard }
import ./switch_dialog { SwitchDialog }

view MyBookingsScreen() at "/mine" in Shell {
  live mine = await Server.sheets.mine()
  live listed_jobs = await Server.jobs.mine()
  var changing_id: Text? = none
  var switching_id: Text? = none

  <title>"My bookings"</title>
  <main class="flow">
    <NoticeBoard/>
    <header><h1>"My bookings"</h1></header>
    <JobList listed={@listed_jobs}/>
    <section>
      <h2>"Coming up"</h2>
      if @mine.coming.is_empty() {
        <div class="empty">
          <p>"You have nothing booked."</p><a class="button" href="/">"Find room in the book"</a>
        </div>
      }
      <ul class="list" tabindex="-1">
        for entry in @mine.coming {
          <ComingRow
            entry={entry}
            now={@mine.now}
            on.change={@changing_id = value}
            on.switch={@switching_id = value}
          />
        }
      </ul>
    </section>
    <BenchLog done={@mine.done} since={@mine.since}/>
    if @mine.coming.first_where(it => it.id == @changing_id) is some(entry) {
      <Changer entry={entry} on.close={@changing_id = none}/>
    }
    if @mine.coming.first_where(it => it.id == @switching_id) is some(entry) {
      <Switcher key={entry.id} entry={entry} now={@mine.now} on.close={@switching_id = none}/>
    }
  </main>
}

view ComingRow(entry: Entry, now: Minute, on.change: Text, on.switch: Text) {
  live day = day_of(entry.stint.span.start)

  <li class="entry">
    <div>
      <p><a href="/?day={@day}">"{day_text(@day)}, {entry.stint.span.text()}"</a></p>
      <small>
        {isolated(entry.tool)}
        if not entry.specimen.is_blank() { " · {entry.specimen}" }
      </small>
    </div>
    <EntryActions
      entry={entry}
      day={day_of(now)}
      now={now}
      on.change={on.change(value)}
      on.switch={on.switch(value)}
    />
  </li>
}

// The dialog needs the sheet for the booking's day.
view Changer(entry: Entry, on.close) {
  live day = day_of(entry.stint.span.start)
  live fetched = Server.sheets.of_day(@day)

  if @fetched is some(some(sheet)) {
    <ChangeBookingDialog sheet={sheet} entry={entry} on.close={await on.close()}/>
  }
}

// The dialog needs the tools.
view Switcher(entry: Entry, now: Minute, on.close) {
  live fetched = Server.tools.list()

  if @fetched is some(listed) {
    <SwitchDialog entry={entry} tools={listed} now={now} on.close={await on.close()}/>
  }
}

data LogRow {
  id: Text,
  day: Date,
  day_text: Text,
  times: Text,
  specimen: Text,
  tool: Text,
  minutes: Int,
}

LogRow is fields.Fields

fn LogRow.new(entry: Entry) -> LogRow {
  span = entry.stint.span
  LogRow {
    id: entry.id,
    day: day_of(span.start),
    day_text: day_text(day_of(span.start)),
    times: span.text(),
    specimen: entry.specimen,
    tool: entry.tool,
    minutes: span.length(),
  }
}

// Leaves out case, accents and the spaces that a row doesn't show.
fn search_key(text: Str) -> Text { Query { search: text }.search_words().join(" ") }

fn rows_found(rows: [LogRow], search: Str) -> List<LogRow> {
  // A specimen's whole name finds all of its rows, and no other's.
  claim every named in rows {
    if search_key(search) != "" and search_key(search) == search_key(named.specimen) {
      result == rows.filter(row => search_key(row.specimen) == search_key(named.specimen))
    }
  }

  wanted = search_key(search)
  if wanted == "" { return rows }
  of_specimen = rows.filter(row => search_key(row.specimen) == wanted)
  if not of_specimen.is_empty() { return of_specimen }
  rows.filter(
    row => [row.day_text, row.times, row.specimen, row.tool].any(
      cell => search_key(cell).contains(wanted)
    )
  )
}

// These come from the whole log, or the filter would let go of a tool that a search leaves out.
fn tool_options(done: [Entry]) -> List<FilterOption> {
  var names = Set.of(done.map(entry => entry.tool)).map(name => copy name)
  locale.sort_by(edit names, name => copy name)
  names.map(name => FilterOption { value: name, label: name })
}

view BenchLog(done: List<Entry>, since: Date) {
  var query = Query {}
  live rows = done.reversed().map(entry => LogRow(entry))
  live found = rows_found(@rows, @query.search)

  // The table searches too, but for each word by itself. It keeps all that were found, so long as
  // it reads the same cells.
  live columns = [
    data_table.column("day", "Day", also_shows: ["day_text"]),
    data_table.column("times", "Time"),
    data_table.column("specimen", "Specimen", cell_class: "wrap"),
    data_table.column("tool", "Tool", options: tool_options(done)),
    data_table.column("minutes", "Length", searchable: false),
  ]
  live log = data_table.table(@found, row => row.id, @columns, @query, on.query: @query = value)
  live total = @log.matching_rows().sum(row => row.minutes)

  <section>
    <hgroup>
      <h2>"Bench time"</h2>
      <p>
        "Your work since {day_text(since)}. Search for a specimen to see how long it has taken."
      </p>
    </hgroup>
    <DataTable
      table={@log}
      label="Bench time"
      empty="Your bookings will be listed here once they're over."
    >
      view buttons() {
        <strong class="total">"{length_text(@total)} in all"</strong>
      }
      view cell(row, field) {
        match field {
          "day" => "{row.day_text}"
          "minutes" => "{length_text(row.minutes)}"
          else => "{@log.cell_text(row, field)}"
        }
      }
    </DataTable>
  </section>
}
