.builder { grid-area: panel; display: flex; flex-direction: column; gap: 1rem; padding: 1.5rem; overflow-y: auto }
h2, p, label { margin: 0 }
button { min-height: 2.75rem }

hgroup { display: flex; align-items: center; justify-content: space-between }
h2 { font: 500 1.6rem/1.2 var(--font-heading) }

.tools { display: grid; flex: none; grid-auto-columns: 1fr; grid-auto-flow: column; gap: 0.3rem }
.tools button { flex-direction: column; gap: 0.3rem; min-width: 0; height: auto; padding: 0.5rem 0; font-size: 0.8rem }
.tools button::before { content: ""; width: 1.1rem; height: 0.95rem; border-radius: 0.25rem; background: var(--swatch) }
.tools [aria-pressed="true"] { box-shadow: inset 0 0 0 1.5px var(--gold); color: var(--gold) }
.tools .tool-log::before, .tools .tool-remove::before { width: 2.4rem }
.tool-remove::before { box-sizing: border-box; border: 1.5px dashed currentColor }
.tool-log, .tool-wood { --swatch: linear-gradient(#bd935c, #5a3c20) }
.tool-blazing { --swatch: linear-gradient(#e8500f, #ffc83d, #e8500f) }
.tool-fading { --swatch: linear-gradient(#2a1412, #a8300f, #2a1412) }

.advice { flex: none; min-height: 3em; font-size: 1rem; line-height: 1.5 }
.notice { color: var(--gold) }

.changes { display: grid; flex: none; grid-template-columns: auto auto; gap: 0.5rem }
.copy, .replace { grid-column: 1 / -1; height: auto; padding-block: 0.4rem; white-space: normal; overflow-wrap: anywhere }
.feet { display: grid; grid-template-columns: 1fr 1fr; gap: 0.5rem }

form { display: grid; flex: none; grid-template-columns: 1fr auto; align-items: end; gap: 0.5rem }
form input { min-height: 2.75rem }
form button { align-self: end; margin: 0 }
.replace { justify-self: stretch }
.verdict { grid-column: 1 / -1; min-height: 3em; color: var(--gold); font-size: 1rem; line-height: 1.5 }
.refused { color: #ff9d84 }

.keys { margin-top: auto; font-size: 0.85rem }
@media (hover: none) { .keys { display: none } }

/* Where the panel may not all fit, the tools come first. */
@media (max-aspect-ratio: 1/1), (max-width: 36rem), (max-height: 38rem) {
  .builder { gap: 0.6rem; padding: 0.75rem 1rem 1.25rem }
  .tools, .advice { order: -1 }
}
