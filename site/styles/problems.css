.verdict { display: flex; flex-wrap: wrap; gap: 0.5rem; margin: 0 auto 0 0 }
.pill { display: flex; align-items: center; gap: 0.35rem; padding: 0.3rem 0.75rem; border-radius: 1rem; font-weight: 700 }
.pill.fine { background: var(--success-soft); color: var(--success) }
.pill.clashing { background: var(--destructive-soft); color: var(--clash) }
.pill.chilly { background: var(--ice-soft); color: var(--ice) }
.pill { border: 1px solid color-mix(in srgb, currentColor 30%, transparent) }

.problems ul { margin: 0; padding: 0; list-style: none }
.problems li { display: grid; grid-template-columns: 1.75rem minmax(0, 1fr); align-items: center; margin: 0; padding: 0.65rem 0 }
.problems li + li { border-top: 1px solid var(--line) }
.problems li > :not(svg) { grid-column: 2; overflow-wrap: anywhere }
.problems li p { margin: 0; color: var(--muted-foreground) }
.problems .clash > svg { color: var(--clash) }
.problems .chill > svg { color: var(--ice) }
.all-clear { display: flex; align-items: center; gap: 0.5rem; margin: 0.5rem 0 0; color: var(--success) }

.culprits { display: flex; flex-wrap: wrap; gap: 0.3rem; margin-top: 0.35rem }
.culprit { padding: 0.15rem 0.6rem; border-radius: 1rem; background: var(--fill); color: var(--ink); font-size: 0.78rem; font-weight: 600 }
