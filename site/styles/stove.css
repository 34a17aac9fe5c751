.scrubber { display: flex; align-items: center; gap: 0.75rem; margin: 0.6rem 0 }
.scrubber button { flex: none; width: 7rem }
.scrubber input { flex: 1; min-width: 0 }

.scene { display: grid; grid-template-columns: repeat(2, minmax(0, 1fr)); align-items: start; gap: 1.25rem }
.scene dl { display: block; margin: 0; overflow-wrap: anywhere }
.scene dt { margin-top: 0.75rem; font: italic 700 1rem var(--font-heading) }
.scene dd { margin: 0 }
.away-now { display: flex; align-items: center; gap: 0.5rem; margin: 0.6rem 0 0; color: var(--away); font-weight: 700; overflow-wrap: anywhere }
.away-now svg { flex: none }

.stove { --enamel: #37684e; --iron: #2b2622; --brass: #d9b76a }
.hob { display: flex; align-items: end; gap: 3%; height: 3.25rem; padding: 0 4% }
.burner { flex: 1; min-width: 0; border-bottom: 5px solid light-dark(var(--iron), #8a8078) }

.pan {
  position: relative;
  margin-bottom: 7px;
  border-top: 3px solid var(--edge);
  border-radius: 2px 2px 10px 10px;
  background: var(--fill);
  font-size: 1.2rem;
  line-height: 2rem;
  text-align: center;
}

/* This is the row of flames under a pan. */
.pan::after {
  content: "";
  position: absolute;
  inset: 100% 15% auto;
  height: 7px;
  background: radial-gradient(50% 100% at 50% 100%, #ffd24d 30%, #f4761c 90%, transparent) 0 0 / 25% 100%;
}

.fascia {
  --knob: radial-gradient(circle, var(--brass) 6px, transparent 7px);
  padding: 0.5rem;
  border-top: 5px solid var(--brass);
  border-radius: 6px 6px 0 0;
  background: var(--knob) 0 50% / 33.4% 100%, var(--enamel);
  text-align: center;
}

.readout { display: inline-block; min-width: 4.2rem; border-radius: 4px; background: var(--iron); color: #ffb66b; font: 700 0.8rem/1.5rem ui-monospace, monospace }

.oven-window {
  display: grid;
  grid-template: repeat(var(--shelves), minmax(0, 1fr)) / 1fr 1fr;
  grid-auto-rows: minmax(0, 1fr);
  height: 10rem;
  overflow: hidden;
  border: solid var(--enamel);
  border-width: 0.4rem 1rem 1.25rem;
  border-radius: 0 0 10px 10px;
  background: linear-gradient(to top, #b5aca3 2px, transparent 0) 0 0 / 100% calc(100% / var(--shelves)), var(--iron);
  transition: background-color 0.6s;
}

.oven-window.lit { background-color: #b4571b; box-shadow: inset 0 0 2.5rem #3a1604 }

.tray {
  grid-area: span var(--tall) / span var(--wide);
  display: grid;
  place-content: end center;
  margin: 0 0.6rem 2px;
  border-bottom: 0.7rem solid var(--fill);
  border-radius: 0 0 8px 8px;
  font-size: min(2.2rem * var(--tall), 5rem * var(--tall) / var(--shelves));
  line-height: 0.9;
}
