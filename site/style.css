@import "stet/look";

@palette { color: #8fdc5a; gray: cool }

:root {
  --radius: 10px;
  --font-heading: "Iowan Old Style", "Palatino Linotype", Palatino, Georgia, "Liberation Serif", serif;
  --lamp: #ffcd6e;
  --pull: #78c8ff;
  --leaf: #a9f26b;
  --panel: #0c1322;
  --raised: #151f34;
  --edge: #26334d;
}

.station {
  display: grid;
  grid-template-columns: minmax(0, 1fr) 372px;
  height: 100dvh;
  padding: 0;
  background: var(--panel);
}

.stage { position: relative; min-height: 0; background: #050814 }
.stage canvas { position: absolute; inset: 0; width: 100%; height: 100%; touch-action: none; cursor: grab }
.stage canvas.dragging { cursor: grabbing }

.console {
  display: flex;
  flex-direction: column;
  gap: 14px;
  padding: 16px 20px;
  overflow-y: auto;
  border-left: 1px solid var(--edge);
}

.controls { display: grid; gap: 10px }
.slider { display: grid; grid-template-columns: 1fr auto; gap: 2px; --primary-text: var(--lamp) }
.slider.spin { --primary-text: var(--pull) }
.slider input { grid-column: 1 / -1; width: 100% }
.slider .reading { color: var(--primary-text); font-variant-numeric: tabular-nums }
.slider:has(:disabled) { opacity: 0.55 }

.felt { font-size: 0.85rem; color: var(--muted-foreground) }
.felt b { font-weight: 500; font-variant-numeric: tabular-nums }
.felt .lit { color: var(--lamp) }
.felt .pull { color: var(--pull) }

button.grow { min-height: 46px; font-size: 1.05rem }

@media (max-width: 760px) {
  .station { display: block; height: auto }
  .stage { aspect-ratio: 1 }
  .console { border-left: 0 }
}
