// The figures at the top of a day: what the compressor is doing, and how near its limits it comes.
import ../../share/air { drawn_at, peak }
import ../../share/compressor { Compressor }
import ../../share/minutes {
  day_of, end_text_for, length_text, time_text, time_text_for, whole_day,
}
import ../../share/runs { runs }
import ../../src/sheets { Sheet }
import ./day { runs_of, stints_of }

pub view DayFigures(sheet: Sheet) {
  live day_runs = runs_of(sheet)
  live longest = @day_runs.map(run => run.length()).max() else 0
  live highest = peak(stints_of(sheet), whole_day(sheet.day))

  <dl class="stats">
    if sheet.day == day_of(sheet.now) { <Status sheet={sheet}/> }
    <div>
      <dt>"Most air at once"</dt>
      <dd>"{@highest.draw} L/min"</dd>
      <dd>"The supply is {sheet.compressor.supply}"</dd>
    </div>
    <div>
      <dt>"Longest run"</dt>
      <dd>{length_text(@longest)}</dd>
      <dd>"The limit is {length_text(sheet.compressor.longest_run)}"</dd>
    </div>
    <div>
      <dt>"Runs"</dt>
      <dd>"{@day_runs.size}"</dd>
      <dd>"{length_text(sheet.compressor.rest)} of rest after each"</dd>
    </div>
  </dl>
  if sheet.first_figures != sheet.compressor { <FirstFigures figures={sheet.first_figures}/> }
}

// Work that kept these figures can seem to break the ones that its day is drawn against.
view FirstFigures(figures: Compressor) {
  <p class="alert">
    "The compressor's figures were changed on this day. At first they were {figures.supply} L/min, "
    "runs of {length_text(figures.longest_run)} and rests of {length_text(figures.rest)}."
  </p>
}

table Activity | label: Str {
  running      | "Running"
  pausing      | "Short pause"
  resting      | "Resting"
  rested       | "Rested"
}

view Status(sheet: Sheet) {
  live status = status_of(sheet)

  <div>
    <dt>"Compressor at {time_text(sheet.now)}"</dt>
    <dd class="activity is-{@status.0.name}">{@status.0.label}</dd>
    <dd>{@status.1}</dd>
  </div>
}

fn status_of(sheet: Sheet) -> (Activity, Text) {
  (stints, now, rest) = (stints_of(sheet), sheet.now, sheet.compressor.rest)
  run = runs(stints, rest)
      .first_where(it => now < it.end + rest and it.start < whole_day(sheet.day).end)
    else return (:rested, "Nothing more is booked today")
  if now < run.start {
    return (:rested, "The next run is at {time_text(run.start)}")
  }

  if run.end <= now {
    return (:resting, "Rested at {time_text_for(sheet.day, run.end + rest)}")
  }

  match drawn_at(stints, now) {
    0 => (:pausing, "The run ends at {end_text_for(sheet.day, run.end)}")
    draw => (:running, "{draw} L/min now, rest at {end_text_for(sheet.day, run.end)}")
  }
}
