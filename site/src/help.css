.help { display: grid; grid-template-columns: repeat(auto-fit, minmax(min(18rem, 100%), 1fr)); gap: 1.4rem 2.5rem }
section { display: grid; align-content: start; gap: 0.5rem }
h3 { margin: 0; color: var(--gold); font: italic 500 1.2rem var(--font-heading) }
p, li { margin: 0 }
ol, ul { margin: 0; padding: 0; list-style: none }

.stages { display: flex; gap: 0.4rem; font-size: 0.8rem; text-align: center }
.stages li { flex: 1 }
.stages li::before { content: ""; display: block; height: 1.5rem; margin-bottom: 0.2rem; border-radius: 0.4rem; background: var(--swatch) }
.wood { --swatch: linear-gradient(#bd935c, #5a3c20) }
.blazing { --swatch: linear-gradient(#e8500f, #ffc83d, #e8500f) }
.fading { --swatch: linear-gradient(#2a1412, #a8300f, #2a1412) }
.ash { --swatch: linear-gradient(#bdb2a8, #5d5551) }

.legend li { display: flex; align-items: center; gap: 0.5rem; padding: 0.15rem 0 }
.catches :global(svg) { color: #ffb02e }
.lands :global(svg) { color: #a8dcff }

.keys { grid-column: 1 / -1 }
.keys :global(dl) { display: grid; grid-template-columns: repeat(auto-fit, minmax(min(18rem, 100%), 1fr)); gap: 0 2.5rem }
@media (hover: none) { .keys { display: none } }
