// The button that ends a job, once it has asked.
import widgets/dialog
import ../../src/jobs

// `name` tells this button from the screen's others, as in "for Walliserops".
pub view EndJobButton(job_id: Str, name: Str) {
  fn end() {
    counted = await Server.jobs.sittings_at_stake(job_id)
    lost = match counted {
      0 => "It has no sittings left to cancel."
      1 => "This cancels the 1 sitting that hasn't begun."
      else => "This cancels the {counted} sittings that haven't begun."
    }

    if await dialog.confirm(
      "End the job {name}?",
      "{lost} Work that's done or under way stays, and nothing more can be booked for the job.",
      accept: "End it",
      decline: "Keep it",
      is_destructive: true,
    ) {
      await Server.jobs.end(job_id, counted)
    }
  }

  <button class="small ghost" aria-label="End the job {name}" on.click={await end()}>
    "End the job"
  </button>
}
