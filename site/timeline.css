/* The day's timeline, which timeline.stet, axis.stet and air_chart.stet draw together. */

/* The tools' colors: Majorelle blue, saffron, plum, slate, henna and umber. */
.color-0 { --tool: light-dark(#4a55b8, #929bf0) }
.color-1 { --tool: light-dark(#966708, #e0b04a) }
.color-2 { --tool: light-dark(#8d3f86, #d592cf) }
.color-3 { --tool: light-dark(#3f6c85, #86b5cf) }
.color-4 { --tool: light-dark(#b03a48, #ee8f99) }
.color-5 { --tool: light-dark(#75573f, #c7a78c) }

.timeline {
  overflow-x: auto;
  border: 1px solid var(--border);
  border-radius: var(--radius);
  background: var(--card);
}
.lanes {
  --names: 9.5rem;
  position: relative;
  isolation: isolate;
  min-width: calc(var(--names) + var(--hours) * var(--hour-width));
}
.lane { display: grid; grid-template-columns: var(--names) 1fr; min-height: 3.1rem }
.lane + .lane { border-top: 1px solid var(--border) }
.lane > :first-child {
  position: sticky;
  left: 0;
  z-index: 2;
  display: grid;
  align-content: center;
  padding: 0.25rem 0.75rem;
  background: var(--card);
  box-shadow: 1px 0 var(--border);
  font-weight: 600;
  line-height: 1.25;
  overflow-wrap: anywhere;
}
.lane > :first-child small { color: var(--muted-foreground); font-weight: 400 }
.lane.tool > :first-child { border-left: 4px solid var(--tool); padding-left: calc(0.75rem - 4px) }
.track {
  position: relative;
  background: linear-gradient(to right, var(--border) 1px, transparent 0) 0 0 / calc(100% / var(--hours));
}
.placed { position: absolute; inset-block: 0; font-size: 0.75rem; white-space: nowrap }

/* What doesn't fit wraps to a second line, which is hidden. The empty box lets the first word wrap
   too. This is a line of text and not a row of boxes, so that Arabic words go from right to left. */
.whole { display: block; height: 1lh; overflow: hidden; white-space: normal }
.whole::before { content: ""; display: inline-block; width: 0.1px }
.whole > * { white-space: nowrap }

.lane.hours { min-height: 1.9rem; color: var(--muted-foreground) }
.hours .placed { align-content: center; text-indent: 0.35rem }

.run, .rest { inset-block: 0.65rem; display: grid; align-content: center }
.run .whole, .rest .whole { text-align: center }
.run { border-radius: 6px 0 0 6px; background: var(--run); color: white; font-weight: 600 }
.rest {
  border-radius: 0 6px 6px 0;
  background: color-mix(in srgb, var(--rest) 22%, var(--card));
  color: var(--rest);
}

.lane.air { min-height: 7.5rem }
.air .track { margin-top: 1.25rem; border-top: 1px dashed var(--destructive) }
.level { display: flex; flex-direction: column-reverse; text-align: center; font-weight: 600 }
.level span { height: 0; translate: 0 -1.15rem }
.share {
  background: color-mix(in srgb, var(--tool) 75%, var(--card));
  box-shadow: inset 0 1px var(--card);
}

.booked > div {
  position: absolute;
  inset: 4px 1px;
  display: grid;
  grid-template-columns: 100%;
  align-content: center;
  overflow: hidden;
  padding-inline: min(0.4rem, 8%);
  border-radius: 6px;
  line-height: 1.25;
  background: color-mix(in srgb, var(--tool) 30%, var(--card));
  box-shadow: inset 0 0 0 1px var(--tool);
}
.booked > .own { background: var(--tool); color: var(--card) }
.booked small { color: inherit; font-size: 0.7rem }

/* A tool's lane is hatched, and its openings are laid over that. */
.tool .track, .no-room {
  background: repeating-linear-gradient(135deg, var(--border) 0 1px, var(--muted) 1px 6px);
}
.opening > * {
  position: absolute;
  inset: 4px 1px;
  width: auto;
  min-height: 0;
  padding: 0;
  border-radius: 6px;
  text-align: center;
  font-size: 1rem;
}
.opening > button { display: grid; place-content: center; color: var(--success) }
.is-alongside { background: color-mix(in srgb, var(--success-mark) 24%, var(--card)); border: 0 }
.is-beside_you {
  background: radial-gradient(var(--success-mark) 0.5px, var(--success-soft) 1.1px) 0 0 / 7px 7px;
}
.is-longer_run { background: var(--card); border: 1px dashed var(--success-mark) }
.is-own_run { background: var(--card); border: 1px solid var(--border) }
.opening > button:hover { outline: 2px solid var(--success-mark); outline-offset: -2px }

.swatch { display: inline-block; flex: none; width: 1.1rem; height: 1.1rem; border-radius: 4px }
.legend {
  display: flex;
  flex-wrap: wrap;
  gap: 0.4rem 1.1rem;
  margin: 0.75rem 0 0;
  padding: 0;
  color: var(--muted-foreground);
  font-size: 0.8rem;
}
.legend li { display: flex; align-items: center; gap: 0.4rem; margin-block: 0 }

.overlay { position: absolute; inset: 0 0 0 var(--names); pointer-events: none }
.elapsed {
  border-right: 2px solid color-mix(in srgb, var(--foreground) 45%, transparent);
  background: color-mix(in srgb, var(--foreground) 4%, transparent);
}

@media (width < 40rem) { .lanes { --names: 6.75rem; font-size: 0.8rem } }
@media print { .lanes { min-width: 0; print-color-adjust: exact } }
