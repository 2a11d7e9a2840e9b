@import "stet/look";

@palette { color: #f59e42; gray: warm }

:root {
  --font-heading: "Iowan Old Style", "Palatino Linotype", Palatino, Georgia, serif;
  --soot: #15100e;
  --rule: #372b25;
  --cream: #f6e9d6;
  --gold: #ffc861;
}

body { background: var(--soot); color: var(--cream) }

.camp {
  display: grid;
  grid-template: "canvas header" auto "canvas panel" minmax(0, 1fr) / minmax(0, 1fr) 22.5rem;
  height: 100dvh;
  outline: none;
  background: var(--soot);
  color: var(--cream);
}

.camp > header {
  grid-area: header;
  display: flex;
  align-items: center;
  padding: 0.6rem 0.75rem 0.6rem 1.5rem;
  border-bottom: 1px solid var(--rule);
}

dialog.confirm { overflow-wrap: anywhere }

h1 { margin: 0 auto 0 0; font-size: 1.25rem; font-style: italic; font-weight: 500 }

canvas { grid-area: canvas; width: 100%; height: 100%; min-height: 0; touch-action: pan-y; user-select: none }
.cursor-over_log { cursor: grab }
.cursor-over_arrow { cursor: pointer }
.cursor-holding { cursor: grabbing }
canvas.building { cursor: crosshair }

@media (max-aspect-ratio: 1/1), (max-width: 36rem) {
  .camp {
    grid-template: "header" auto "canvas" min(96vw, 60dvh) "panel" 1fr / minmax(0, 1fr);
    height: auto;
    min-height: 100dvh;
  }

  .camp > header { padding: 0.25rem 0.5rem 0.25rem 1rem }
}
