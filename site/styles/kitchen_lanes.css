.kitchen-lanes .lane { height: 2.25rem; border-top: 1px solid var(--line) }
.kitchen-lanes .lane:first-child { height: 1.9rem; border-top-width: 3px }
.kitchen-lanes .lane-label { gap: 1rem; padding-left: 1rem; color: var(--muted-foreground); font-size: 0.8rem }

.stretch { position: absolute; top: 3px; bottom: 2px; display: flex; flex-direction: column-reverse }
.stretch > div { border-top: 1px solid var(--sheet); background: var(--edge) }

.stretch.crowded::after {
  content: "";
  position: absolute;
  inset: -2px 0;
  border: 2px solid var(--clash);
  border-radius: 3px;
  background: repeating-linear-gradient(135deg, var(--clash) 0 2px, transparent 2px 7px);
}

.heat .track svg { position: absolute; inset: 0; width: 100%; height: 100% }

.heat .track polyline {
  fill: color-mix(in srgb, var(--ember) 16%, transparent);
  stroke: var(--ember);
  stroke-width: 1.5px;
  vector-effect: non-scaling-stroke;
}

.hold { container-type: inline-size; position: absolute; bottom: 0; font-size: 0.7rem; font-weight: 700; text-align: center }
.hold.plates { bottom: 0.6rem }

@container (max-width: 2rem) {
  .hold span { display: none }
}

@media (max-width: 699px) {
  .kitchen-lanes .lane-label { padding-left: 0.5rem; font-size: 0.7rem; line-height: 1.1 }
  .kitchen-lanes .lane-label svg { display: none }
}
