.trait-heading { display: flex; align-items: flex-start; justify-content: space-between; gap: 8px }
.trait-heading h2 { margin: 0; font: 600 1.7rem/1.15 var(--font-heading); overflow-wrap: anywhere }

.verdict { padding: 12px 14px; border-radius: var(--radius); background: var(--wash) }
.verdict.repeats { background: var(--repeat-wash) }
.verdict.repeats strong { color: var(--repeat-ink) }
.verdict strong { font: 600 1.2rem/1.25 var(--font-heading) }
.verdict p { margin: 4px 0 0; font-size: 0.88rem }

.stepper { display: flex; align-items: center; gap: 6px }
.position { flex: 1; margin-left: 6px }

.changes { margin: 0; padding: 0; list-style: none }
.changes li { display: grid; grid-template-columns: 14px 1fr; align-items: center; gap: 0 8px; margin: 0; padding: 7px 0 }
.changes li + li { border-top: 1px solid var(--border) }
.what { grid-column: 2; color: var(--muted-foreground); font-size: 0.85rem }

.state-name::before { content: ""; display: inline-block; width: 9px; height: 9px; margin-right: 5px; border-radius: 50%; background: var(--state) }
