@import "stet/look";

@palette { color: #8fdc5a; gray: cool }

:root {
  --radius: 10px;
  --font-heading: "Iowan Old Style", "Palatino Linotype", Palatino, Georgia, "Liberation Serif", serif;
  --lamp: #ffcd6e;
  --pull: #78c8ff;
  --leaf: #a9f26b;
  --panel: #0c1322;
  --raised: #151f34;
  --edge: #26334d;
}

.station {
  display: grid;
  grid-template-columns: minmax(0, 1fr) min(372px, 58%);
  height: 100dvh;
  padding: 0;
  background: var(--panel);
  --secondary: #1d2942;
  --accent: #293857;
}
.station :is(h2, h3) { font-family: var(--font-heading) }
.console :is(p, h1, h2, h3) { margin: 0 }

.stage { position: relative; min-height: 0; background: #050814; container-type: size }
.stage canvas { position: absolute; inset: 0; width: 100%; height: 100%; touch-action: none; cursor: grab }
.stage canvas.dragging { cursor: grabbing }

.stage canvas.pruning { cursor: crosshair }

.day { position: absolute; top: 16px; left: 20px; display: grid; pointer-events: none }
.day strong { font: 600 2rem/1.2 var(--font-heading) }
.day span:not(.warning) { color: #aab8d0 }

/* One corner of a small tray can't hold all three counters clear of the rim. */
@container (width < 720px) and (height < 720px) {
  .day { inset: 1.2cqmin 1.8cqmin; font-size: clamp(0.625rem, 3.1cqmin, 1rem); line-height: 1.25 }
  .day > * { position: absolute }
  .day strong { font-size: 1.6em }
  .day .water { top: 0; right: 0 }
  .day .par { bottom: 0; right: 0; padding-inline: 0.4em; border-radius: 99px; background: #050814d9 }
}

.console {
  display: flex;
  flex-direction: column;
  gap: clamp(10px, 4vh - 18px, 24px);
  padding: 14px 20px;
  overflow-y: auto;
  border-left: 1px solid var(--edge);
}

.console > header { display: flex; align-items: center; justify-content: space-between; margin: 0 }
.console h1 { font-size: 1.2rem; color: var(--leaf) }

.briefing { display: grid; gap: 6px }
.briefing h2 { font-size: 1.6rem }
.eyebrow { font-size: 0.72rem; letter-spacing: 0.1em; text-transform: uppercase; color: var(--muted-foreground) }

.checklist { display: flex; flex-wrap: wrap; gap: 6px; margin: 4px 0 0; padding: 0; list-style: none }
.checklist li {
  display: flex;
  align-items: center;
  gap: 6px;
  margin: 0;
  padding: 3px 12px 3px 6px;
  border: 1px solid var(--edge);
  border-radius: 99px;
  font-size: 0.85rem;
}
.checklist li.retrieved { border-color: var(--lamp); color: var(--lamp) }
.checklist svg { width: 24px; height: 24px }

/* It keeps its height as the words change, so that a slider never moves under the hand. */
.advice {
  flex: none;
  display: flex;
  align-items: center;
  min-height: 5.4em;
  padding: 8px 14px;
  border-left: 3px solid #f2803c;
  border-radius: 4px var(--radius) var(--radius) 4px;
  background: var(--raised);
  line-height: 1.4;
}
.advice.promising { border-color: var(--lamp); color: var(--lamp) }

.controls, .controls [role=tabpanel] { display: grid; gap: clamp(4px, 3vh - 16px, 12px) }
.controls [role=tabpanel] { margin: 0; padding: 0 }

/* Each day and button has a place of its own, so that none moves as days come and go. */
.plan { display: flex; flex-wrap: wrap; gap: 3px; container-type: inline-size }
.plan.put-away { visibility: hidden }
.plan button { height: 42px; min-height: 0; padding: 0; border-radius: 7px; font-size: 0.72rem; line-height: 1.1; white-space: normal }
.plan > button { width: 4.3em }
.plan > button:last-child { width: 3.3em; padding-inline: 3px }
.plan [role=tablist] {
  flex: 1 1 230px;
  display: grid;
  grid-template-columns: repeat(6, minmax(0, 1fr));
  gap: 2px;
  margin: 0;
  padding: 0;
  border: 0;
  border-radius: 7px;
  background: #ffffff08;
  box-shadow: none;
  overflow: visible;
}
.plan [role=tab] { display: grid; place-content: center; gap: 2px; margin: 0; border: 1px solid var(--edge); background: var(--raised); box-shadow: none }
.plan [role=tab][aria-selected=true] { border-color: var(--leaf); background: #1c3326; box-shadow: 0 0 0 1px var(--leaf) }
.plan b { font-weight: 600; letter-spacing: -0.04em; word-spacing: -0.03em; white-space: nowrap; color: var(--foreground) }
.plan small { font-size: 0.95em; letter-spacing: -0.03em }
.plan .needless { line-height: 0.95; color: var(--muted-foreground) }

/* In a narrow console the two buttons have a line of their own. */
@container (width < 326px) {
  .plan [role=tablist] { flex-basis: 100% }
  .plan > button { flex: 1; height: 24px }
}

.slider { display: grid; grid-template-columns: 6.6em 1fr 4em; align-items: center; gap: 8px; --ring: var(--lamp) }
.slider.spin { --ring: var(--pull) }
.slider.shears { --ring: #ff8a80 }
.slider input { width: 100%; min-height: 28px }
.slider .reading { color: var(--ring); font-variant-numeric: tabular-nums; text-align: right }
.slider:has([max="0"]) { opacity: 0.55 }

.result { padding-top: 2px; font-size: 0.95rem; text-align: center }
.result.promising { color: var(--lamp) }

.felt { font-size: 0.85rem; color: var(--muted-foreground) }
.felt b { font-weight: 500; font-variant-numeric: tabular-nums }
.lit { color: var(--lamp) }
.pull { color: var(--pull) }
.stiff { color: var(--leaf) }

.choices { display: flex; gap: 8px }
.choices > button { flex: auto; padding-inline: 4px }

button.grow { min-height: 46px; font-size: 1.05rem }
.growing { flex-wrap: wrap }
.growing > button.grow { flex: 1 1 8em; font-size: 1rem }

.outcome { display: grid; gap: 10px; padding-top: 14px; border-top: 1px solid var(--edge) }
.outcome [role=status] { display: flex; align-items: baseline; justify-content: space-between }
.outcome h3 { font-size: 1.25rem }
.outcome .stars { font-size: 1.4rem }
.stars { color: var(--lamp); letter-spacing: 0.08em; white-space: nowrap }
.stars span { color: #6d7b96 }

dialog { background: var(--panel); border: 1px solid var(--edge) }
dialog.roomy { width: min(840px, 100vw - 24px); max-width: none }
dialog.roomy h2 { font-size: 1.5rem }
dialog > header { display: flex; flex-wrap: nowrap; align-items: start; justify-content: space-between; gap: 16px }

/* A notice lies over the tray, so that it hides no control. Its own button takes the place of the ×. */
.toasts { --toasts-inset: auto auto 36px 12px; max-width: calc(100vw - min(372px, 58vw) - 24px) }
.toast { font-size: 0.875rem }
.toast .toast-dismiss { display: none }

/* It's drawn over a dialog too, so there it has the foot of the window to itself. */
:root:has(dialog.roomy) .toasts { --toasts-inset: auto 12px 12px; width: auto; max-width: none }
:root:has(.toast) dialog.roomy { inset-block-end: 80px; max-height: calc(100dvh - 104px) }

.tiles { display: grid; grid-template-columns: repeat(auto-fill, minmax(136px, 1fr)); gap: 10px }
.tile {
  display: grid;
  grid-template-columns: 100%;
  justify-items: center;
  align-content: start;
  gap: 3px;
  padding: 10px;
  border: 1px solid var(--edge);
  border-radius: var(--radius);
  background: var(--raised);
  text-align: center;
}
.tile:hover, .tile[aria-current=true] { border-color: var(--leaf) }
.tile small { color: var(--muted-foreground) }

.tile .pressing { width: 100%; height: auto; margin-bottom: 4px }
.pressing .floor { fill: #0b1730; stroke: #3a4a66; stroke-width: 10 }
.pressing .bag { fill: #414a59 }
.pressing polyline { fill: none; stroke: var(--leaf); stroke-width: 12; stroke-linecap: round }

.pod { display: grid; grid-template-columns: 1fr 1fr; gap: 8px }
.packet { justify-items: stretch; font-size: 0.85rem }
.packet[aria-pressed=true] { border-color: var(--leaf); background: #1c3326; box-shadow: 0 0 0 1px var(--leaf) }
.packet .trial { width: 100%; height: 72px }
.pod .packet { gap: 1px; padding: 6px 12px 8px }
.pod .trial { height: clamp(28px, 12vh - 54px, 64px) }
.trial polyline { fill: none; stroke: currentColor; stroke-width: 5; stroke-linecap: round }

/* The first background is the level's bar, and the second is the track behind it. */
.trait {
  display: flex;
  justify-content: space-between;
  padding-bottom: 2px;
  font-size: 0.75rem;
  background:
    linear-gradient(currentColor, currentColor) bottom left no-repeat,
    linear-gradient(var(--edge), var(--edge)) bottom left no-repeat;
}

.help { display: grid; grid-template-columns: 3fr 2fr; gap: 8px 40px }
.help h3 { margin: 14px 0 2px; font-size: 1rem }
.help h3:first-child { margin-top: 0 }
.grow kbd { border-color: currentColor; background: none; color: inherit; opacity: 0.6 }

/* The sown seed's packet is only shown where there's room to spare. */
.sown { display: none; grid-template-columns: 110px 1fr; gap: 3px 14px; margin-top: auto; font-size: 0.85rem }
.sown .trial { grid-row: span 4; align-self: center }

@media (min-height: 800px) {
  .sown { display: grid }
}

/* A finger on the tray moves the lamp, so some of the console must stay in view to scroll by. */
@media (max-width: 559px), (max-width: 760px) and (orientation: portrait) {
  .station { display: block; height: auto }
  .stage { height: min(100vw, 60svh) }
  .console { gap: 8px; border-left: 0; padding-top: 8px }
  .controls, .controls [role=tabpanel] { gap: 4px }
  .toasts { --toasts-inset: 40px 12px auto; width: auto; max-width: none }
}

@media (max-width: 760px) {
  .console > :is(.controls, .outcome) { order: -3 }
  /* Before the first day, the player needs to know the goal. */
  .console > .briefing.unbegun { order: -2; gap: 2px; font-size: 0.875rem }
  .console > .unbegun h2 { font-size: 1.2rem }
  .console > .unbegun ~ .advice { min-height: 0; padding-block: 3px; font-size: 0.875rem }
  .console > :is(.advice, .actions) { order: -1 }
  .console > :is(header, nav) { order: 1 }
  .help { grid-template-columns: 1fr }
}
