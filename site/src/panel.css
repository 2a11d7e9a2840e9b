.panel {
  grid-area: panel;
  display: flex;
  flex-direction: column;
  gap: 1.6rem;
  padding: 1.5rem;
  overflow-y: auto;
}

h2, h3, p, dl, dd, ul { margin: 0 }
ul { padding: 0; list-style: none }
li { margin: 0 }
section { display: grid; gap: 0.6rem }

.eyebrow {
  color: var(--muted-foreground);
  font: 600 0.72rem/1.4 var(--font-sans);
  letter-spacing: 0.09em;
  text-transform: uppercase;
}

.heading { display: flex; justify-content: space-between; align-items: start; gap: 1rem }
.heading h2, .score dd { font: 500 1.6rem/1.2 var(--font-heading); font-variant-numeric: lining-nums }
.heading h2 { overflow-wrap: anywhere }
.heading hgroup, .score div { display: grid; gap: 0.15rem }
.score { display: flex; flex: none; gap: 1rem; text-align: center }

.needs ul { display: grid; gap: 0.45rem }
.needs li { position: relative; display: flex; align-items: center; gap: 0.6rem; color: var(--muted-foreground); transition: color 0.3s }
.needs .met { color: #a9e39a }

.ledger { --tick: #a87b4b }
.ledger .ember { --tick: #ff5f1f }
.ledger .ash { --tick: #8b8783 }
.ledger ul { display: flex; gap: 1.2rem }
.ledger li::before { content: "●"; margin-right: 0.4em; color: var(--tick) }
.ticks { display: flex; gap: 3px }
.ticks i { flex: 1; height: 0.8rem; border-radius: 3px; background: var(--tick); transition: background 0.6s }

.controls { display: flex; gap: 0.5rem; margin-top: auto }
.controls button { flex: auto; min-height: 2.75rem }

/* Where the panel may not all fit, the buttons come first. */
@media (max-aspect-ratio: 1/1), (max-width: 36rem), (max-height: 38rem) {
  .panel { gap: 0.9rem; padding: 0.75rem 1rem 1.25rem }
  .controls { order: -1; margin-top: 0 }
}
