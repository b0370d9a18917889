// Reading the book.
import time { Date }
import server/backend { Now, User }
import ../share/air { Stint }
import ../share/compressor { Compressor }
import ../share/minutes { day_length, day_of, midnight, Minute, Span, whole_day }
import ../share/plan { Remark }
import ../share/reach { agree_near }
import ../share/runs { is_run, is_unbroken, needs_only_its_own_stints, runs }
import ../share/schedule { Hours }
import ./access
import ./account
import ./book
import ./state { Booking, State }
import ./tools { Tool }
import ./wall_clock
import ./workshop

// A booking, as it's shown.
pub data Entry {
  key id: Text,
  stint: Stint,
  preparator: Text,
  tool: Text,
  specimen: Remark,
  actions: List<access.BookingAction>,
  job_to_end: Text?,  // Its job's id, if the viewer may end that from here.
}

// One day of the book. `entries` is in order of starting, and includes those on other days that
// could share a run with this one's.
pub data Sheet {
  day: Date,
  now: Minute,
  viewer_id: Text,
  compressor: Compressor,
  first_figures: Compressor,  // These differ from `compressor` if they were changed on this day.
  hours: Hours,
  tools: List<Tool>,
  entries: List<Entry>,
  week: List<DayRuns>,
}

pub data DayRuns { key day: Date, runs: List<Span> }

// Gives today's sheet unless another day is asked for, and none until there's a compressor.
export query of_day(user: User, db: State, moment: Now, asked_for: Date?) -> Sheet? {
  claim if succeeds and result is some(sheet) {
    sheet.hours == db.hours
      and sheet.now == wall_clock.minute_at(moment)
      and sheet.viewer_id == user.id
      and sheet.day == (asked_for else day_of(sheet.now))
  }

  // The page is sent every booking that it needs to judge any time on that day.
  claim if succeeds and result is some(sheet) {
    every span: Span {
      if whole_day(sheet.day).covers(span) {
        agree_near(
          sheet.entries.map(entry => entry.stint),
          book.all_stints(db),
          sheet.compressor,
          span,
        )
      }
    }
  }

  // It's also sent the whole of each run on that day, if any figures could have allowed that run.
  claim if succeeds and result is some(sheet) {
    every run: Span {
      if is_run_on(db, sheet.compressor.rest, sheet.day, run) {
        every stint in book.all_stints(db) {
          if run.covers(stint.span) { sheet.entries.map(entry => entry.stint).has(stint) }
        }
      }
    }
  }

  now = wall_clock.minute_at(moment)
  day = asked_for else day_of(now)
  compressor = try workshop.compressor_on(db, day)
  nearby = access.bookings_during(db, user, time_on_sheet(db, user, compressor, day))
  Sheet {
    day,
    now,
    viewer_id: user.id,
    compressor,
    first_figures: db.earlier_figures.get(day) else compressor,
    hours: db.hours,
    tools: tools.all(db),
    entries: entries(db, user, now, nearby),
    week: [0, 1, 2, 3, 4, 5, 6].filter_map(offset => {
      weekday = try day.monday().plus_days(offset)
      figures = try workshop.compressor_on(db, weekday)
      some(DayRuns { day: weekday, runs: runs_on(db, user, figures, weekday) })
    }),
  }
}

spec fn is_run_on(db: State, rest: Int, day: Date, run: Span) -> Bool {
  is_run(book.all_stints(db), rest, run)
    and run.overlaps(whole_day(day))
    and run.end - run.start <= 1440
}

// A run may have been made under other figures than its day's, so this looks as far as any allow.
fn runs_on(db: State, user: User, compressor: Compressor, day: Date) -> List<Span> {
  claim every run: Span {
    if is_run_on(db, compressor.rest, day, run) {
      any found in result { found.covers(run) }
    }
  }

  widest = Compressor { ..compressor, longest_run: day_length }.reach(whole_day(day))
  nearby = access.bookings_during(db, user, widest).map(((_, booking)) => booking.stint)
  prove every stint in book.all_stints(db) {
    if stint.span.overlaps(widest) { nearby.has(stint) }
  }

  prove every run: Span {
    if is_run_on(db, compressor.rest, day, run) { is_unbroken(nearby, compressor.rest, run) }
  } by {
    needs_only_its_own_stints(book.all_stints(db), nearby, compressor.rest, run)
  }

  runs(nearby, compressor.rest).filter(run => run.overlaps(whole_day(day)))
}

fn time_on_sheet(db: State, user: User, compressor: Compressor, day: Date) -> Span {
  claim result.covers(compressor.reach(whole_day(day)))
  claim every run: Span {
    if is_run_on(db, compressor.rest, day, run) { result.covers(run) }
  }

  var span = compressor.reach(whole_day(day))
  day_runs = runs_on(db, user, compressor, day)
  for done, run in day_runs {
    invariant every i in 0..done { span.covers(day_runs[i]) }

    span = Span { start: min(span.start, run.start), end: max(span.end, run.end) }
  }

  span
}

const days_in_log = 90

// The viewer's own bookings. `done` goes back as far as `since`.
pub data Mine { now: Minute, since: Date, coming: List<Entry>, done: List<Entry> }

export query mine(user: User, db: State, moment: Now) -> Mine {
  now = wall_clock.minute_at(moment)
  since = day_of(now - days_in_log * day_length)
  own = entries(db, user, now, access.own_bookings(db, user, midnight(since)))
  Mine {
    now,
    since,
    coming: own.filter(entry => entry.stint.span.stage(now) is not :over),
    done: own.filter(entry => entry.stint.span.stage(now) is :over),
  }
}

fn entries(db: State, user: User, now: Minute, bookings: [(Text, Booking)]) -> List<Entry> {
  claim is_permutation(result.map(entry => entry.stint), book.stints_in(bookings))

  unsorted = bookings.map(((id, booking)) => Entry {
    id,
    stint: booking.stint,
    preparator: account.name_of(db, booking.stint.preparator_id),
    tool: tools.name_of(db, booking.stint.tool_id),
    specimen: booking.specimen,
    actions: access.actions_on(db, user, booking, now),
    job_to_end: access.job_to_end_from(user, booking, now),
  })

  unsorted.sorted_by(entry => entry.stint.span.start)
}
