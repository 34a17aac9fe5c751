.timed-list { overflow-wrap: anywhere }
.timed-list > header { display: flex; flex-wrap: wrap; align-items: start; justify-content: space-between; gap: 0.5rem }
.timed-list p { margin: 0 }
.timed-list ol { margin: 0.75rem 0 0; padding: 0; list-style: none }
.timed-list li { margin: 0 }
.timed-list .warning-line { margin-top: 0.5rem; color: var(--clash); font-weight: 600 }
.timed-list .cold-plates { margin-top: 0.5rem; color: var(--away); font-style: italic }

.day { break-after: avoid }
.day h3 { margin: 0; padding: 0.9rem 0 0.3rem; font: italic 700 1.1rem var(--font-heading) }
.day h3::first-letter { text-transform: uppercase }

.line { display: flex; align-items: start; gap: 0.6rem; padding-bottom: 0.25rem; line-height: 1.5rem; break-inside: avoid }
.line time { flex: none; width: 4.4rem; color: var(--muted-foreground); font-variant-numeric: tabular-nums; text-align: right; white-space: nowrap }
.line.new-time { padding-top: 0.25rem; border-top: 1px solid var(--line) }
.line.new-time time { color: var(--foreground); font-weight: 700 }

.emblem { display: grid; flex: none; place-items: center; width: 1.5rem; height: 1.5rem; color: var(--ember) }
.emblem .emoji { width: 1.5rem; height: 1.5rem; font-size: 0.85rem }
.what { display: flex; flex: 1; flex-wrap: wrap; align-items: baseline; gap: 0 0.6rem }
.begin .order { font-weight: 700 }
.needs { color: var(--muted-foreground); font-size: 0.9em }
.flag { font-size: 0.8em; font-weight: 700 }
.flag.clashing { color: var(--clash) }
.flag.chilly { color: var(--ice) }
.leave .order, .leave .emblem { color: var(--away); font-style: italic }
.serve .order, .serve .emblem { color: var(--primary-text); font: italic 700 1.2rem/1.5rem var(--font-heading) }

@media print {
  :root { color-scheme: only light !important }
  html, body { background: none }
  .page { padding: 0 }
  .page > main, .below { display: block }
  .masthead, .page > main > :not(.below), .side-panels, .timed-list button { display: none }
  .timed-list { padding: 0; border: 0; background: none }
  .line { padding-bottom: 0 }
  .line.new-time { padding-top: 1px }

  /* On paper, each line has a box to tick. */
  .line::before { content: ""; flex: none; width: 0.8rem; height: 0.8rem; margin-top: 0.35rem; border: 1px solid; border-radius: 2px }
}
