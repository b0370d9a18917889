// The form for a job, or for the rest of one. It shows the sittings while they're being chosen.
import calls { CallError }
import editing { Draft }
import time { Date }
import widgets/dialog { Dialog }
import widgets/toasts
import ../../share/job { book_has_changed, Choices, Needed, Shortest, Sitting, Specimen, Weekday }
import ../../share/minutes { day_of, length_text }
import ../../share/schedule { days_ahead }
import ../../src/jobs { Job }
import ../../src/proposals
import ../../src/sheets { Sheet }
import ./day { usable_tools }
import ./forecast { Misfit }
import ./form_fields { Field, LengthField, TimeOptions, ToolOptions }
import ./proposal { Proposal, ProposedSittings }
import ./refusals

data Request { specimen: Specimen, needed: Needed, first_day: Date, choices: Choices }

type Answer = incomplete | waiting | nothing_missing | refused(CallError) | proposed(Proposal)

// This is negative if the job is over its time.
pub fn missing_from(job: Job) -> Int { job.needed - job.worked - job.booked }

pub view JobDialog(sheet: Sheet, rest_of: read Job? = none, on.close) {
  // These don't follow the job or the clock, or the sittings would change with them.
  var first_choices = rest_of?.choices else usual_choices(sheet)
  var start_day = day_to_start(sheet)
  var draft = Draft<Request>.blank().preset((edit blank) => {
    blank.choices.set(@first_choices)
    blank.first_day.set(@start_day)
    if rest_of is some(job) {
      blank.specimen.set(job.specimen)
      blank.needed.set(job.needed)
    }
  })

  var answer = Answer.incomplete
  var has_changed = false
  var retries = 0
  live asked = (@draft.needed.value(), @draft.first_day.value(), @draft.choices.value())
  live missing = rest_of.map(missing_from)
  live title = if rest_of is none { "Book a job" } else { "Book the rest" }
  live may_book = match @answer {
    :waiting | :nothing_missing => false
    :proposed(proposal) => not proposal.sittings.is_empty()
    else => true  // The press then says what's wrong, or asks again.
  }

  // A proposal doesn't follow the book, so what's booked is always what the person has read.
  task propose {
    restart on @asked, @retries

    (some(whole), some(first_day), some(choices)) = @asked else {
      @answer = :incomplete
      return
    }

    needed = Needed.of(@missing else whole) else {
      @answer = :nothing_missing
      return
    }

    @answer = :waiting
    sittings = await Server.proposals.propose(needed, first_day, choices) catch e {
      @answer = :refused(e)
      return
    }

    @answer = :proposed(Proposal { needed, choices, sittings })
  }

  fn book(request: Request) {
    if @answer is :refused(error) and error.field is not none { fail error }
    :proposed(Proposal { needed, choices, sittings }) = @answer else {
      @retries += 1
      return
    }

    {
      if rest_of is some(job) {
        await Server.jobs.book_the_rest(job.id, needed, choices, sittings)
      } else {
        _ = await Server.jobs.book_new(request.specimen, needed, choices, sittings)
      }
    } catch e {
      if e.message != book_has_changed { fail e }
      @has_changed = true
      @retries += 1
      return
    }

    toasts.show("It's in the book.", kind: :success)
    await on.close()
  }

  <Dialog aria-label={@title} class="job-dialog" on.close={on.close()}>
    <form
      edits={edit @draft}
      key={rest_of?.id else "new"}
      on.input={
        @has_changed = false
        refusals.dismiss()
      }
      on.submit={await book(form)}
    >
      <h2>{@title}</h2>
      <div class="stack">
        if rest_of is some(job) {
          <p>
            <strong>{job.specimen}</strong>" is {length_text(max(0, missing_from(job)))} short."
          </p>
        } else {
          <Field
            label="Specimen"
            value={edit @draft.specimen}
            placeholder="Walliserops from Foum Zguid"
          />
          <LengthField
            label="Time needed"
            initial={none}
            form-part={edit @draft.needed}
            on.enter={editing.enter(edit @draft.needed, value)}
          />
        }
        <ChoiceFields draft={edit @draft} sheet={sheet}/>
      </div>
      <div class="stack proposal" role="status">
        if @has_changed { <p class="alert warning">{book_has_changed}</p> }
        match @answer {
          :incomplete => <p class="empty">"The sittings will show here."</p>
          :waiting => <p class="empty">"Finding the sittings…"</p>
          :nothing_missing => <p class="empty">"This job has all the time that it needs."</p>
          :refused(error) => <Misfit reason={error.message}/>
          :proposed(proposal) => <ProposedSittings proposal={proposal}/>
        }
      </div>
      <footer>
        <button type="button" on.click={on.close()}>"Close"</button>
        <button class="primary" disabled={not @may_book}>"Book it"</button>
      </footer>
    </form>
  </Dialog>
}

fn day_to_start(sheet: Sheet) -> Date {
  today = day_of(sheet.now)
  if 0 <= time.days_between(today, sheet.day) <= days_ahead { sheet.day } else { today }
}

fn usual_choices(sheet: Sheet) -> Choices {
  Choices {
    tool_id: (usable_tools(sheet).first() else sheet.tools[0]).id,
    weekdays: Weekday.all.filter(it => it is not :sunday),
    from: sheet.hours.opens,
    until: sheet.hours.closes,
    shortest: 30,
  }
}

view ChoiceFields(edit draft: Draft<Request>, sheet: Sheet) {
  // A choice can be outside the hours, if those have changed since it was made.
  live times = [
    @draft.choices.from.value() else sheet.hours.opens,
    @draft.choices.until.value() else sheet.hours.closes,
  ]
  live first = min(sheet.hours.opens, min(@times[0], @times[1]))
  live last = max(sheet.hours.closes, max(@times[0], @times[1]))

  <label>
    "Tool" <select value={edit @draft.choices.tool_id}><ToolOptions tools={sheet.tools}/></select>
  </label>
  <div class="when">
    <Field label="First day" type="date" value={edit @draft.first_day} required/>
    <div class="side-by-side">
      <div>
        <label>
          "From"
          <select value={edit @draft.choices.from}>
            <TimeOptions first={@first} last={@last}/>
          </select>
        </label>
      </div>
      <div>
        <label>
          "Until"
          <select value={edit @draft.choices.until}>
            <TimeOptions first={@first} last={@last}/>
          </select>
        </label>
      </div>
    </div>
  </div>
  <fieldset name="choices.weekdays" class="weekdays">
    <legend>"Weekdays"</legend>
    for weekday in Weekday.all {
      <label>
        <input type="checkbox" value={weekday.name} checked={edit @draft.choices.weekdays}/>
        {weekday.label}
      </label>
    }
  </fieldset>
  <LengthField
    label="Shortest sitting"
    initial={@draft.choices.shortest.value()}
    form-part={edit @draft.choices.shortest}
    on.enter={editing.enter(edit @draft.choices.shortest, value)}
  />
}
