// Shows the sittings that are proposed for a job, before anything is saved.
import ../../share/job { Choices, Needed, nothing_fits, Sitting }
import ../../share/minutes { day_text, end_text, length_text }
import ../../share/schedule { days_ahead }
import ./forecast { Misfit }

// `needed` and `choices` are what the sittings were proposed for.
pub data Proposal { needed: Needed, choices: Choices, sittings: List<Sitting> }

pub view ProposedSittings(proposal: Proposal) {
  live in_order = proposal.sittings.sorted_by(sitting => sitting.span().start)
  live total = @in_order.sum(sitting => sitting.length())
  live days = Set.of(@in_order.map(sitting => sitting.day))

  if @in_order.last() is some(last) {
    if @total < proposal.needed {
      <p class="alert warning">
        "Only {length_text(@total)} of {length_text(proposal.needed)} fits in the next {days_ahead} days."
      </p>
    }
    <p class="summary">
      <strong>"{length_text(@total)} in {@in_order.size.with_noun("sitting", "sittings")}"</strong>
      ", ending on {day_text(last.day)} at {end_text(last.span().end)}."
    </p>
    <ul class="list sittings" tabindex="0" aria-label="The sittings" aria-live="off">
      for day in @days {
        <li>
          <b>{day_text(day)}</b>
          <p>
            for i, sitting in @in_order.filter(it => it.day == day) key i {
              if i > 0 { ", " }
              <span>{sitting.span().text()}</span>
            }
          </p>
        </li>
      }
    </ul>
  } else {
    <Misfit reason={nothing_fits}/>
  }
}
