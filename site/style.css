@import "stet/look";
@palette { color: #8f6bff }

html, body { margin: 0; height: 100%; overflow: hidden; background: #1c1238; }

/* The status and the dial have a strip along the top or the left, so they never hide the plain. */
:root { --strip-top: 10rem; --strip-left: 0rem; }
canvas {
  position: fixed;
  top: var(--strip-top);
  left: var(--strip-left);
  width: calc(100% - var(--strip-left));
  height: calc(100% - var(--strip-top));
  touch-action: none;
  cursor: crosshair;
}
canvas:focus-visible { outline: 3px solid #24164e; outline-offset: -3px; }

/* The panels are the color of a refuge. */
.panel {
  position: fixed;
  padding: 0.6rem 0.85rem;
  border-radius: 0.9rem;
  color: #f6f0ff;
  background: rgb(36 22 78 / 0.95);
  box-shadow: 0 2px 12px rgb(20 8 50 / 0.3);
  font-size: 0.8125rem;
  line-height: 1.4;
  user-select: none;
}
.panel p { margin: 0; font-variant-numeric: tabular-nums; }
.panel .muted { color: #c5b8ec; }
.panel h1, .panel h2 { margin: 0; font: italic 600 1.15rem/1.3 Georgia, serif; }

dialog { color: #f6f0ff; background: #24164e; }
dialog h2:focus { outline: none; }
.diary :is(table, tr, th, td) { background: none; }
.diary :is(th, td) { padding-inline: 0.3rem; white-space: normal; }

.notice { top: 50%; left: 50%; translate: -50% -50%; font-size: 1rem; }

.status-panel {
  inset: 0 0 auto;
  height: var(--strip-top);
  display: grid;
  grid-template: "title controls dial" "count count dial" "herds herds dial" / 1fr auto auto;
  gap: 0 0.75rem;
  align-content: center;
  align-items: center;
  padding-block: 0;
  border-radius: 0;
  white-space: nowrap;
}
.status-panel :is(h1, p) { white-space: inherit; }
.title { position: relative; }
.prompt { position: absolute; inset: 0 0 auto; border-radius: 0.4rem; line-height: 1.5rem; text-align: center; white-space: nowrap; }
.prompt.asking { color: #24164e; background: #ffb35c; font-weight: 600; }
.count, .herds { display: flex; justify-content: space-between; gap: 0 0.75rem; }
.count { grid-area: count; }
.herds { grid-area: herds; flex-wrap: wrap; }
.bellies { display: flex; gap: 0 0.6rem; font-variant-numeric: tabular-nums; }
.bellies span { width: min-content; white-space: normal; line-height: 1.1; text-align: center; }

/* These are the herds' coats. */
.herd-0 { color: #fff9ee; }
.herd-1 { color: #7cffcd; }
.herd-2 { color: #ffd655; }
.herd-3 { color: #96d1ff; }
.herd-4 { color: #eda6ff; }

.tally { flex: 1; display: flex; gap: 1px; margin: 0.35rem 0 0.25rem; }
.tally span { flex: 1; height: 6px; border-radius: 3px; background: #f6f0ff; transition: translate 0.5s, background 0.5s; }
.tally .below { translate: 0 3px; background: #ff8a5c; }

/* In a narrow strip the buttons share what room there is. */
.controls { grid-area: controls; display: flex; min-width: 0; }
.controls button { flex: 0 1 auto; width: 2.1rem; min-width: 0; }
.controls [aria-pressed="true"] { background: #6f4fe0; }

.dial { grid-area: dial; text-align: center; }
.dial svg { display: block; width: 8.5rem; margin-inline: auto; touch-action: none; cursor: grab; overflow: visible; }
.dial .sky { fill: #e9d3a0; transition: fill 3s; }
.dial.night .sky { fill: #151a3c; }
.dial .ring { fill: none; stroke: rgb(120 90 140 / 0.35); stroke-width: 0.7; stroke-dasharray: 1.5 2.5; }
.dial .tower { fill: #f4eee8; stroke: #3b2870; stroke-width: 1; }
.dial .shadow { stroke-width: 8; stroke-linecap: round; mix-blend-mode: multiply; }
.dial .from-red { stroke: #4f8bff; }
.dial .from-blue { stroke: #ec5f80; }
.dial .sun { stroke: white; stroke-width: 1.5; }
.dial .sun:focus { outline: none; }
.dial .sun:focus-visible { stroke: #24164e; stroke-width: 3; }
.dial .sun-red { fill: #ff4d3d; filter: drop-shadow(0 0 4px #ff4d3d); }
.dial .sun-blue { fill: #3d9bff; filter: drop-shadow(0 0 4px #3d9bff); }
.dial.night .sun { opacity: 0.55; }

@media (max-width: 640px) {
  .status-panel {
    grid-template: "title dial" "controls dial" "count dial" "herds herds" / 1fr auto;
    gap: 0.125rem 0.5rem;
    padding-inline: 0.5rem;
  }
  .count { display: block; }
  .bellies { flex: 1; justify-content: space-between; gap: 0; }
  .dial svg { width: 6.5rem; }
  .lesson { display: none; }
}

@media (orientation: landscape) {
  :root { --strip-top: 0rem; --strip-left: 11.5rem; }
  .status-panel {
    width: var(--strip-left);
    height: 100%;
    display: flex;
    flex-direction: column;
    align-items: stretch;
    gap: 0.4rem;
    padding: 0.5rem;
    overflow-y: auto;
    white-space: normal;
  }
  .count, .herds { display: block; }
  .bellies { display: grid; grid-template-columns: 1fr 1fr; gap: 0; margin-bottom: 0.4rem; }
  .bellies span { width: auto; line-height: inherit; text-align: start; }
  .dial { margin-top: auto; }

  /* It takes the height that the words leave. */
  .dial svg { width: clamp(5.5rem, 100dvh - 18.5rem, 8.5rem); }
}

@media (orientation: landscape) and (max-height: 384px) {
  .status-panel { gap: 0.125rem; padding-block: 0.25rem; }
  .bellies { margin-bottom: 0; }
  .lesson { display: none; }
}

/* There's no room left under the words, so the dial goes beside them. */
@media (min-width: 560px) and (max-height: 319px) {
  :root { --strip-left: 17.5rem; }
  .status-panel { padding-right: 6.5rem; }
  .dial { position: absolute; right: 0.5rem; bottom: 0.5rem; }
}

/*
 * The hint and the card lie over the plain, --inset from its lower left corner. They always leave
 * --uncovered of its width showing on their right, so that there's some plain to watch and to tap.
 * The three queries that follow adjust that for smaller windows.
 */
.hint, .card-panel {
  --edge: var(--strip-left);
  --inset: 0.75rem;
  --uncovered: 10.75rem;
  left: calc(var(--edge) + var(--inset));
  bottom: var(--inset);
  max-width: calc(100vw - var(--edge) - var(--inset) - var(--uncovered));
}

/* A narrow plain can spare less. A thought keeps two lines, so the card doesn't jump as it wraps. */
@media (max-width: 640px) {
  .hint, .card-panel { --uncovered: 8.5rem; }
  .thought { min-height: 2.8em; }
}

/* Beside the wider strip of a low window, that could leave too little to read. */
@media (min-width: 560px) and (max-height: 319px) {
  .hint, .card-panel { min-width: 15rem; }
}

/* In a small window they take the plain's whole width. Enlarged text may push them over the strip. */
@media (max-width: 559px) and (max-height: 559px) {
  .hint, .card-panel {
    --edge: min(var(--strip-left), 100vw - 8.5rem);
    --inset: 0.25rem;
    --uncovered: var(--inset);
    padding: 0.35rem 0.5rem;
  }
  .card-panel h2 { font-size: 0.875rem; line-height: 1.15; }
}

.hint { margin: 0; pointer-events: none; }

/* Where the card has too little room, only its words give way, and they scroll. */
.card-panel { width: 22rem; max-height: calc(100dvh - var(--strip-top) - 1rem); display: flex; flex-direction: column; overflow-y: auto; }
.card-panel .words { overflow-y: auto; }
.card-panel header { display: flex; justify-content: space-between; align-items: center; }
.card-panel button { flex: none; }

.gauges { display: flex; flex-wrap: wrap; gap: 0 0.75rem; }
.gauges label { flex: 1 1 6rem; display: flex; align-items: center; gap: 0.5rem; margin: 0.25rem 0; font: inherit; }
.gauges .belly { flex-basis: 11rem; flex-wrap: wrap; row-gap: 0; }

/* A bar asks for no width of its own, and takes what its label leaves. */
.gauges progress { flex: 1; width: 0; min-width: 3rem; accent-color: #ff8a5c; --primary: #ff8a5c; }
.gauges progress, .gauges progress::-webkit-progress-bar { background: #4a3890; }
.belly progress::-webkit-progress-value { background: #9fdc6e; }
.belly progress::-moz-progress-bar { background: #9fdc6e; }
