// A day's bookings, grouped by the run that they belong to.
import avatar { Avatar }
import time { Date }
import ../../share/air { peak }
import ../../share/minutes { length_text, Span, time_text_for }
import ../../src/sheets { Entry, Sheet }
import ./day { runs_of, stints_of }
import ./entry_actions { EntryActions }

pub view RunList(sheet: Sheet, on.change: Text, on.switch: Text) {
  live day_runs = runs_of(sheet)

  if @day_runs.is_empty() { <p class="empty">"Nobody has booked on this day."</p> }
  for run in @day_runs key run.start {
    <RunCard sheet={sheet} run={run} on.change={on.change(value)} on.switch={on.switch(value)}/>
  }
}

view RunCard(sheet: Sheet, run: Span, on.change: Text, on.switch: Text) {
  live compressor = sheet.compressor
  live highest = peak(stints_of(sheet), run)

  <article class="card run-card">
    <header>
      <h3>"Run {run.text_for(sheet.day)}"</h3>
      <span class="badge">
        "{length_text(run.length())} of {length_text(@compressor.longest_run)}"
      </span>
      <span class="badge">"up to {@highest.draw} L/min"</span>
    </header>
    <ul class="list" tabindex="-1">
      for entry in sheet.entries if run.covers(entry.stint.span) {
        <EntryRow entry={entry} day={sheet.day}>
          <EntryActions
            entry={entry}
            day={sheet.day}
            now={sheet.now}
            offers_ending_job={true}
            on.change={on.change(value)}
            on.switch={on.switch(value)}
          />
        </EntryRow>
      }
    </ul>
    <footer>"Then it rests until {time_text_for(sheet.day, run.end + @compressor.rest)}"</footer>
  </article>
}

view EntryRow(entry: Entry, day: Date, children: view()) {
  <li class="entry">
    <Avatar name={entry.preparator}/>
    <div>
      <p><strong>{entry.preparator}</strong>" with {entry.tool}"</p>
      <small>
        "{entry.stint.span.text_for(day)} · {entry.stint.draw} L/min"
        if not entry.specimen.is_blank() { " · {entry.specimen}" }
      </small>
    </div>
    children()
  </li>
}
