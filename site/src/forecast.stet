// What a plan would do to the compressor, or why it doesn't fit. The server has the last word,
// since the sheet may be out of date.
import icons { Icon }
import ../../share/air { air_in_use, peak, Stint }
import ../../share/compressor { Compressor }
import ../../share/minutes { ClockTime, day_length, length_text, mark, Span }
import ../../share/plan { out_of_order, Plan }
import ../../share/runs { is_run, runs }
import ../../share/schedule { Schedule }
import ../../share/terms { has_room }
import ../../src/sheets { Sheet }
import ./day { schedule_of }

fn stint_for(sheet: Sheet, plan: Plan) -> Stint? {
  tool = try sheet.tools.first_where(it => it.id == plan.tool_id)
  Stint {
    preparator_id: sheet.viewer_id,
    tool_id: tool.id,
    span: try plan.span(),
    draw: tool.details.draw,
  }
}

// Gives how late the plan could go on from its start, or none if it can't start then.
pub fn latest_end(sheet: Sheet, plan: Plan, replacing: Stint?) -> ClockTime? {
  schedule = schedule_of(sheet)
  var latest: ClockTime? = none
  for until in plan.from + mark..=day_length by mark {
    wanted = try stint_for(sheet, Plan { ..plan, until })
    if schedule.refusal(wanted, replacing) is none { latest = until }
  }

  latest
}

pub view Forecast(sheet: Sheet, plan: Plan, replacing: Stint?) {
  live schedule = schedule_of(sheet)

  if sheet.tools.first_where(it => it.id == plan.tool_id and not it.is_in_service) is some(tool) {
    <Misfit reason="{tool.details.name} is out of service."/>
  } else if stint_for(sheet, plan) is some(wanted) {
    if @schedule.refusal(wanted, replacing) is some(refusal) {
      <Misfit reason={@schedule.explain(refusal)}/>
    } else {
      <Fit
        limits={sheet.compressor}
        load={load_with(@schedule, @schedule.without(replacing), wanted)}
      />
    }
  } else {
    <Misfit reason={out_of_order}/>
  }
}

pub view Misfit(reason: Str) {
  <div class="forecast misfit"><p><Icon name={icons.circle_alert}/>{reason}</p></div>
}

// The most air that a stint would see drawn from now on, and the run that it would be in.
data Load { draw: Int, run: Span }

fn load_with(schedule: Schedule, others: [Stint], wanted: Stint) -> Load {
  require schedule.now < wanted.span.end

  spec first = max(schedule.now, wanted.span.start)
  claim every minute in first..wanted.span.end {
    air_in_use(others + [wanted], minute) <= result.draw
  }

  claim any minute in first..wanted.span.end {
    air_in_use(others + [wanted], minute) == result.draw
  }

  claim result.run.covers(wanted.span)
    and is_run(others + [wanted], schedule.compressor.rest, result.run)

  // What fits is never shown to be over a limit.
  claim if has_room(others, wanted, schedule.compressor, schedule.now) {
    result.draw <= schedule.compressor.supply
      and result.run.length() <= schedule.compressor.longest_run
  }

  together = others + [wanted]
  run = runs(together, schedule.compressor.rest).first_where(it => it.covers(wanted.span))
    else panic("every stint is in a run")
  time_left = wanted.span.left_at(schedule.now) else never
  Load { draw: peak(together, time_left).draw, run }
}

view Fit(limits: Compressor, load: Load) {
  <div class="forecast">
    <p><Icon name={icons.circle_check}/>"It fits, in a run {load.run.text()}."</p>
    <Gauge
      label="Air"
      used={load.draw}
      limit={limits.supply}
      reading="{load.draw} of {limits.supply} L/min"
    />
    <Gauge
      label="Run"
      used={load.run.length()}
      limit={limits.longest_run}
      reading="{length_text(load.run.length())} of {length_text(limits.longest_run)}"
    />
  </div>
}

view Gauge(label: Str, used: Int, limit: Int, reading: Str) {
  <div class="gauge">
    {label}
    <progress aria-label={label} value={used} max={limit}></progress>
    <span>{reading}</span>
  </div>
}
