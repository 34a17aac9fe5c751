:root {
  --font-heading: "Iowan Old Style", "Palatino Linotype", Palatino, Georgia, "Liberation Serif", serif;
  --paper: light-dark(#f8f2e7, #181512);
  --sheet: light-dark(#fffdf9, #221e1a);
  --line: light-dark(#e6dcca, #3b342c);
  --clash: light-dark(#c62828, #ff7b72);
  --ice: light-dark(#1662a8, #8ec8ff);
  --ice-soft: light-dark(#dff0ff, #16324b);
  --ember: light-dark(#c2560c, #ffa25c);
  --away: light-dark(#55556b, #b4b4cf);
}

html, body { background: var(--paper) }

/* Each dish has a hue, from which its fill, edge and ink are mixed. None is the red of a clash or
   the blue of food that's going cold. src/views/colors.stet knows how many there are. */
.color-0 { --hue: 50 }
.color-1 { --hue: 95 }
.color-2 { --hue: 145 }
.color-3 { --hue: 355 }
.color-4 { --hue: 190 }
.color-5 { --hue: 305 }
.color-6 { --hue: 120 }
.color-7 { --hue: 275 }

[class*="color-"] {
  --fill: light-dark(oklch(0.87 0.09 var(--hue)), oklch(0.42 0.08 var(--hue)));
  --wash: light-dark(oklch(0.965 0.025 var(--hue)), oklch(0.28 0.03 var(--hue)));
  --edge: light-dark(oklch(0.7 0.12 var(--hue)), oklch(0.6 0.1 var(--hue)));
  --ink: light-dark(oklch(0.32 0.07 var(--hue)), oklch(0.95 0.04 var(--hue)));
}

/* The look's gray buttons are hard to see against the paper. */
:is(.tools, .status-bar, .step-bar) button:not(.primary, .ghost, [role="menuitem"]) {
  border: 1px solid var(--line);
  background: var(--sheet);

  &:hover { border-color: var(--input) }
}

.page { max-width: 100rem; margin: 0 auto; padding: 1rem 1.5rem 3rem }
.page > main { display: grid; grid-template-columns: minmax(0, 1fr); gap: 0.75rem }

.masthead { display: grid; grid-template-columns: minmax(0, 1fr) auto; align-items: center; margin-bottom: 0.5rem }

.masthead h1 {
  display: flex;
  gap: 0.5rem;
  margin: 0;
  font: 700 0.75rem var(--font-sans);
  letter-spacing: 0.12em;
  text-transform: uppercase;
  color: var(--primary-text);
}

.tools { grid-area: 1 / 2 / 3; display: flex; gap: 0.35rem }
.occasion { grid-column: 1; display: flex; flex-wrap: wrap; align-items: baseline; gap: 0 0.6rem }

.occasion input {
  width: auto;
  max-width: 100%;
  height: auto;
  padding: 0;
  border: 0;
  border-bottom: 1px dashed var(--input);
  border-radius: 0;
  background: none;
  box-shadow: none;
  color: var(--foreground);
  font: 700 1.9rem/1.25 var(--font-heading);
  field-sizing: content;
}

.served-at {
  display: flex;
  align-items: baseline;
  gap: 0.6rem;
  font: italic 1.25rem var(--font-heading);
  color: var(--muted-foreground);
  white-space: nowrap;
}

.status-bar { display: flex; flex-wrap: wrap; align-items: center; gap: 0.5rem }
.below { display: grid; grid-template-columns: minmax(0, 2fr) minmax(0, 3fr); align-items: start; gap: 0.75rem }
.side-panels { display: grid; grid-template-columns: minmax(0, 1fr); gap: 0.75rem }
.panel { padding: 1rem 1.25rem; border: 1px solid var(--line); border-radius: 14px; background: var(--sheet) }
.panel h2 { margin: 0; font: 700 1.3rem var(--font-heading) }

@media screen and (max-width: 899px) {
  .below { grid-template-columns: minmax(0, 1fr) }
}

@media screen and (max-width: 699px) {
  .page { padding: 0.75rem 0.75rem 2rem }
  .masthead h1 svg { display: none }
  .tools { grid-area: 1 / 2 }
  .occasion { grid-column: 1 / 3 }
  .occasion input { font-size: 1.5rem }
}
