@import "stet/look";

@palette { color: #8fdc5a; gray: cool }

:root {
  --radius: 10px;
  --font-heading: "Iowan Old Style", "Palatino Linotype", Palatino, Georgia, "Liberation Serif", serif;
  --lamp: #ffcd6e;
  --pull: #78c8ff;
  --leaf: #a9f26b;
  --panel: #0c1322;
  --raised: #151f34;
  --edge: #26334d;
}

body { background: var(--panel) }

.station { display: grid; grid-template-columns: minmax(0, 1fr) 372px; height: 100dvh; padding: 0 }

.stage { position: relative; min-height: 0; background: #050814 }
.stage canvas { position: absolute; inset: 0; width: 100%; height: 100% }

.console {
  display: flex;
  flex-direction: column;
  gap: 14px;
  padding: 16px 20px;
  overflow-y: auto;
  border-left: 1px solid var(--edge);
}

@media (max-width: 760px) {
  .station { display: block; height: auto }
  .stage { aspect-ratio: 1 }
  .console { border-left: 0 }
}
