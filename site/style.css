@import "stet/look";
@import "./timeline.css";

/* Fired clay, on the warm grays of Devonian limestone. */
@palette { color: #b4501e; gray: warm }

:root {
  --font-heading: "Iowan Old Style", "Palatino Linotype", Georgia, serif;

  /* A run is warm and a rest is cool. Green is kept for where there's room. */
  --run: light-dark(#b4501e, #b95a28);
  --rest: light-dark(#2f5f8f, #94bfe8);
  --rest-soft: light-dark(#eaf2fa, #1e2c3a);
}

.trilobite { color: var(--primary-text) }
.brand .trilobite { width: 1.75rem; height: 1.75rem }
.brand { font-family: var(--font-heading); font-size: 1.1rem }
.account-link { color: inherit; text-decoration: none }

.lobby { padding-top: 8vh }
.lobby > .trilobite { display: block; width: 6rem; height: 6rem; margin-inline: auto }
.sign-in { width: 100%; max-width: 24rem; margin-inline: auto }
.signed-out { visibility: hidden }
.sign-in-again { width: 26rem; border: 0; background: none; box-shadow: none }
.sign-in-again[open] { display: grid; gap: 1rem }
.sign-in-again > .row { order: -1 }
.sign-in-again::backdrop { background: var(--background) }
fieldset[name=code] { display: contents }

.side-by-side { display: grid; grid-auto-flow: column; grid-auto-columns: 1fr; gap: 0.75rem }

.not-set-up .trilobite { width: 5rem; height: 5rem }
.day-picker { flex-wrap: nowrap }
.day-picker input { width: auto }

.week { display: flex; align-items: center; gap: 0.4rem }
.week .day {
  display: grid;
  flex: 1;
  gap: 0.35rem;
  min-width: 0;
  padding: 0.5rem 0.6rem 0.6rem;
  border: 1px solid var(--border);
  border-radius: var(--radius);
  background: var(--card);
  color: inherit;
  text-align: center;
  text-decoration: none;
}
.week .day:hover { border-color: var(--primary) }
.week .day[aria-current] { border-color: var(--primary); background: var(--selected) }
.week .day.today { color: var(--primary-text) }
.day-runs { position: relative; height: 5px; border-radius: 3px; background: var(--accent) }
.day-runs > * { border-radius: 3px; background: var(--run) }

.activity::before {
  content: "";
  display: inline-block;
  width: 0.5em;
  height: 0.5em;
  margin: 0 0.35em 0.1em 0;
  border-radius: 50%;
  background: var(--run);
}
.activity.is-resting::before { background: var(--rest) }
.activity.is-rested::before { background: var(--success-mark) }

.run-card { display: block; padding: 0; overflow: hidden }
.run-card > * { margin: 0; padding-inline: 1rem }
.run-card > header {
  display: flex;
  flex-wrap: wrap;
  align-items: center;
  gap: 0.5rem;
  padding-block: 0.65rem;
  border-bottom: 1px solid var(--border);
  background: var(--muted);
}
.run-card h3 { margin: 0 auto 0 0 }
.run-card > footer {
  padding-block: 0.4rem;
  background: var(--rest-soft);
  color: var(--rest);
  font-size: 0.85rem;
}
.entry { flex-wrap: wrap; align-items: center }
.entry > div { flex: 1 1 15rem }
.entry p { margin: 0 }
.entry-actions { flex-wrap: wrap; justify-content: end; max-width: 100%; margin-inline-start: auto }
.entry-actions:not(:has(*)) { display: none }
.openings li { align-items: center; gap: 0.6rem }
.entry small, .openings small { white-space: normal }

.booking-dialog { width: 30rem }

/* The times go below the day unless all three have the width that the browser asks for them. */
.when { display: flex; flex-wrap: wrap; gap: 0.75rem }
.when > * { flex: auto }
.when select { min-width: 6.25rem }

.forecast {
  display: grid;
  align-content: center;
  gap: 0.4rem;
  min-height: 6.5rem;
  padding: 0.75rem 1rem;
  border-radius: var(--radius);
  background: var(--success-soft);
}
.forecast p { display: flex; gap: 0.5rem; margin: 0; color: var(--success); font-weight: 500 }
.forecast svg { flex: none; margin-top: 0.15em }
.forecast.misfit { background: var(--destructive-soft) }
.forecast.misfit p { color: var(--destructive) }
.forecast + .alert { margin-block: 0.5rem 0 }
.gauge { display: grid; grid-template-columns: 2rem 1fr 8.5rem; align-items: center; gap: 0.5rem }
.gauge span { text-align: end; font-variant-numeric: tabular-nums }

.job-dialog { width: 56rem }
.job-dialog form { display: grid; grid-template-columns: 1fr 1fr; gap: 1rem 2rem }
.job-dialog form > :not(.stack) { grid-column: 1 / -1 }
.job-dialog p { overflow-wrap: anywhere }
.length { display: grid; grid-template-columns: minmax(0, 7rem) 7rem 1fr; gap: 0.25rem 0.75rem }
.length label { display: flex }
.weekdays { display: grid; grid-template-columns: repeat(7, 1fr); gap: 0.25rem }
.weekdays label { display: flex; flex-direction: column; align-items: center; gap: 0.15rem }
.length .field-error, .weekdays .field-error { grid-column: 1 / -1; order: 1 }
.proposal { align-content: start }
.proposal p { margin: 0 }
.sittings span { white-space: nowrap }
.sittings { max-height: 26rem; overflow-y: auto }
.sittings li { display: grid; justify-content: start; gap: 0.1rem }

/* While a booking is being saved it can arrive on the sheet, and would seem to clash with itself. */
form[aria-busy=true] .misfit { visibility: hidden }

/* The server's refusal would only repeat the forecast. */
form:has(.misfit) .form-error { display: none }

.notice { display: flex; align-items: center; justify-content: space-between; gap: 1rem }
.notice p { margin: 0 }
.notice button { flex: none }

@media (width < 40rem) {
  .book .stats > :nth-child(n + 3) { display: none }
  .run-card h3 { flex-basis: 100% }
  .job-dialog form { grid-template-columns: 100% }
  .week { gap: 0.2rem }
  .week .button { width: 1.5rem; min-width: 0 }
  .week .day { padding-inline: 0.2rem; font-size: 0.8rem }
  .week .day b { display: block }
}
