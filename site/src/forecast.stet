// What a plan would do to the compressor, or why it doesn't fit. The server has the last word,
// since the sheet may be out of date.
import icons { Icon }
import ../../share/air { peak, Stint }
import ../../share/minutes { ClockTime, day_length, length_text, mark }
import ../../share/plan { out_of_order, Plan }
import ../../share/runs { runs }
import ../../share/schedule { Schedule }
import ../../src/sheets { Sheet }
import ./day { schedule_of }

fn stint_for(sheet: Sheet, plan: Plan) -> Stint? {
  tool = try sheet.tools.first_where(it => it.id == plan.tool_id)
  Stint {
    preparator_id: sheet.viewer_id,
    tool_id: tool.id,
    span: try plan.span(),
    draw: tool.details.draw,
  }
}

// Gives how late the plan could go on from its start, or none if it can't start then.
pub fn latest_end(sheet: Sheet, plan: Plan, replacing: Stint?) -> ClockTime? {
  schedule = schedule_of(sheet)
  var latest: ClockTime? = none
  for until in plan.from + mark..=day_length by mark {
    wanted = try stint_for(sheet, Plan { ..plan, until })
    if schedule.refusal(wanted, replacing) is none { latest = until }
  }

  latest
}

pub view Forecast(sheet: Sheet, plan: Plan, replacing: Stint?) {
  live schedule = schedule_of(sheet)

  if sheet.tools.first_where(it => it.id == plan.tool_id and not it.is_in_service) is some(tool) {
    <Misfit reason="{tool.details.name} is out of service."/>
  } else if stint_for(sheet, plan) is some(wanted) {
    if @schedule.refusal(wanted, replacing) is some(refusal) {
      <Misfit reason={@schedule.explain(refusal)}/>
    } else {
      <Fit schedule={@schedule} others={@schedule.without(replacing)} wanted={wanted}/>
    }
  } else {
    <Misfit reason={out_of_order}/>
  }
}

view Misfit(reason: Str) {
  <div class="forecast misfit"><p><Icon name={icons.circle_alert}/>{reason}</p></div>
}

view Fit(schedule: Schedule, others: List<Stint>, wanted: Stint) {
  live limits = schedule.compressor
  live together = others + [wanted]
  live draw = peak(@together, wanted.span).draw
  live run = runs(@together, @limits.rest).first_where(it => it.covers(wanted.span))
    else panic("every stint is in a run")

  <div class="forecast">
    <p><Icon name={icons.circle_check}/>"It fits, in a run {@run.text()}."</p>
    <Gauge
      label="Air"
      used={@draw}
      limit={@limits.supply}
      reading="{@draw} of {@limits.supply} L/min"
    />
    <Gauge
      label="Run"
      used={@run.length()}
      limit={@limits.longest_run}
      reading="{length_text(@run.length())} of {length_text(@limits.longest_run)}"
    />
  </div>
}

view Gauge(label: Str, used: Int, limit: Int, reading: Str) {
  <div class="gauge">
    {label}
    <progress aria-label={label} value={used} max={limit}></progress>
    <span>{reading}</span>
  </div>
}
