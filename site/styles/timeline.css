/* The reversed row keeps the dinner end in view when the chart is wider than the window. */
.timeline {
  --label: 11.5rem;
  --tail: 2.1rem;
  container-type: inline-size;
  display: flex;
  flex-direction: row-reverse;
  overflow-x: auto;
  scroll-padding-left: var(--label);
  border: 1px solid var(--line);
  border-radius: 14px;
  background: var(--sheet);
  user-select: none;
  isolation: isolate;
}

.chart {
  position: relative;
  flex: none;
  width: calc(var(--label) + var(--tail) + (100cqw - var(--label) - var(--tail)) * var(--stretch));
  overflow: clip;
}

.lane { display: grid; grid-template-columns: var(--label) 1fr var(--tail); height: 3.1rem }
.lane.times { height: 2.25rem; border-bottom: 1px solid var(--line) }
.track { position: relative }

.lane-label {
  position: sticky;
  left: 0;
  z-index: 3;
  display: flex;
  align-items: center;
  min-height: 0;
  padding: 0 0.5rem;
  border-right: 1px solid var(--line);
  background: var(--sheet);
}

.backdrop { position: absolute; inset: 2.25rem var(--tail) 0 var(--label); pointer-events: none }
.backdrop > * { position: absolute; top: 0; bottom: 0 }
.gridline { border-left: 1px solid var(--line); opacity: 0.7 }
.away-band { min-width: 2px; background: color-mix(in srgb, var(--away) 16%, transparent) }
.clash-band { min-width: 2px; background: color-mix(in srgb, var(--clash) 13%, transparent) }
.playhead { z-index: 2; border-left: 2px solid var(--ember) }
.dinner-line { left: 100%; width: var(--tail); border-left: 2px solid var(--primary-text); background: color-mix(in srgb, var(--primary) 9%, transparent) }

.tick, .dinner-flag { position: absolute; top: 50%; translate: -50% -50%; font-size: 0.75rem; white-space: nowrap }
.tick { color: var(--muted-foreground); line-height: 1.1; text-align: center }
.tick small { display: block; font-size: 0.65rem }

.dinner-flag {
  left: 100%;
  padding: 0.15rem 0.5rem;
  border-radius: 1rem;
  background: var(--primary);
  color: var(--primary-foreground);
  font-weight: 700;
}

.dish-name { display: flex; align-items: center; gap: 0.5rem; width: 100%; font-size: 0.875rem; font-weight: 600; line-height: 1.15 }
.dish-name > span:not(.emoji) { flex: 1; max-height: 2.3em; overflow: hidden; overflow-wrap: anywhere }
.dish-name > svg { width: 0.8rem; color: var(--muted-foreground) }
.dish-name:hover > span:not(.emoji) { text-decoration: underline }

.lane.away { height: 1.9rem; color: var(--away); font-size: 0.75rem }
.away .dish-name { font-size: 0.75rem }
.away .emoji { height: auto; font-size: inherit }
.away .track { display: flex; align-items: center; justify-content: end; min-width: 0 }
.away .track p { position: sticky; right: var(--tail); max-width: calc(100cqw - var(--label) - var(--tail)); margin: 0; padding: 0 0.4rem; font-style: italic; line-height: 1.1 }
.absence { position: absolute; inset-block: 0.2rem; display: flex; align-items: center; min-width: 2px; overflow: clip; border-radius: 5px; background: var(--away); color: var(--sheet); font-weight: 700 }
.absence > span { position: sticky; left: var(--label); min-width: 0; padding: 0 0.4rem; overflow: hidden; text-overflow: ellipsis; white-space: nowrap }

.no-dishes { height: 8rem }
.no-dishes p { position: sticky; right: var(--tail); place-self: center; max-width: 60cqw; margin: 0; font: italic 1.15rem var(--font-heading) }

.emoji {
  display: grid;
  flex: none;
  place-items: center;
  width: 2rem;
  height: 2rem;
  border-radius: 50%;
  background: var(--fill);
  font-size: 1.1rem;
}

.step {
  container-type: inline-size;
  position: absolute;
  top: 0.3rem;
  bottom: 0.3rem;
  z-index: 1;
  display: flex;
  flex-direction: column;
  align-items: start;
  justify-content: center;
  gap: 1px;
  min-width: 4px;
  min-height: 0;
  padding: 0;
  overflow: clip;
  border: 1px solid var(--edge);
  border-radius: 7px;
  background: var(--fill);
  color: var(--ink);
  font-size: 0.75rem;
  line-height: 1.15;
  text-align: left;
  cursor: grab;
  white-space: nowrap;
}

.step.unattended { border-style: dashed; background: var(--wash) }
.step.clashing { border-color: var(--clash); box-shadow: inset 0 0 0 1px var(--clash) }
.step:hover { filter: brightness(1.04) }
.step:active { cursor: grabbing }
.step[aria-pressed="true"] { z-index: 2; outline: 2px solid var(--foreground); outline-offset: 0; touch-action: none }

/* A long step keeps its name in view when its start has scrolled away. */
.step > span { position: sticky; left: calc(var(--label) + 0.3rem); max-width: 94%; margin-left: min(0.4rem, 6%) }
.step-name { overflow: hidden; font-weight: 700; text-overflow: ellipsis }
.step-needs { display: flex; align-items: center; gap: 3px; font-size: 0.7rem }
.step-needs svg, .wait svg { flex: none; width: 0.8rem; height: 0.8rem }

/* Steps glide to a new layout, but one that's being dragged keeps up with the pointer. */
@media (prefers-reduced-motion: no-preference) {
  .settled :is(.step, .start-flag, .wait) { transition: left 0.25s, width 0.25s }
}

.start-flag {
  position: absolute;
  top: -0.75rem;
  z-index: 2;
  padding: 0 0.35rem;
  border-radius: 4px 4px 0 0;
  background: var(--foreground);
  color: var(--sheet);
  font-size: 0.7rem;
  font-weight: 700;
  line-height: 1rem;
  white-space: nowrap;
  pointer-events: none;
}

.wait { position: absolute; top: 50%; translate: 0 -50%; border-top: 2px dotted var(--edge) }

.wait.cold {
  container-type: inline-size;
  display: flex;
  align-items: center;
  justify-content: center;
  gap: 0.25rem;
  height: 1.25rem;
  border: 1px solid var(--ice);
  border-radius: 1rem;
  background: var(--ice-soft);
  color: var(--ice);
  font-size: 0.7rem;
  font-weight: 600;
  white-space: nowrap;
}

/* Half a temperature would mislead, so a narrow step leaves that to its tooltip. */
@container (max-width: 5rem) {
  .step-needs > span { display: none }
}

@container (max-width: 1.25rem) {
  .step > span { display: none }
}

@container (max-width: 8rem) {
  .wait.cold span { display: none }
}

@media (max-width: 699px) {
  .timeline { --label: 5.25rem }
  .dish-name { font-size: 0.75rem }
  .dish-name .emoji, .dish-name > svg { display: none }
}
