// The viewer's jobs, and how far each has got.
import ../../share/minutes { length_text }
import ../../src/jobs { Job }
import ../../src/sheets
import ./end_job { EndJobButton }
import ./job_dialog { JobDialog, missing_from }

pub view JobList(listed: List<Job>) {
  var planning_id: Text? = none

  if not listed.is_empty() {
    <section>
      <h2>"Jobs"</h2>
      <ul class="list" tabindex="-1">
        for job in listed { <JobRow job={job} on.plan={@planning_id = job.id}/> }
      </ul>
    </section>
  }
  if listed.first_where(it => it.id == @planning_id) is some(job) {
    <Planner key={job.id} job={job} on.close={@planning_id = none}/>
  }
}

view JobRow(job: Job, on.plan) {
  live missing = missing_from(job)

  <li class="entry job">
    <div>
      <p><strong>{job.specimen}</strong></p>
      <small>
        "{length_text(job.needed)} needed · {length_text(job.worked)} worked · {length_text(job.booked)} booked"
      </small>
    </div>
    <span class="row entry-actions">
      if @missing > 0 {
        <span class="badge warning">"{length_text(@missing)} short"</span>
        <button class="small" aria-label="Book the rest of {job.specimen}" on.click={on.plan()}>
          "Book the rest"
        </button>
      } else if @missing < 0 {
        <span class="badge">"{length_text(-@missing)} over"</span>
      }
      <EndJobButton job_id={job.id} name="for {job.specimen}"/>
    </span>
  </li>
}

// The dialog needs today's sheet.
view Planner(job: Job, on.close) {
  live fetched = Server.sheets.of_day(none)

  if @fetched is some(some(sheet)) {
    <JobDialog sheet={sheet} rest_of={job} on.close={await on.close()}/>
  }
}
