@import "stet/look";
@palette { color: #8f6bff }

html, body { margin: 0; height: 100%; overflow: hidden; background: #1c1238; }
canvas { position: fixed; inset: 0; width: 100%; height: 100%; touch-action: none; cursor: crosshair; }
canvas:focus-visible { outline: 3px solid #24164e; outline-offset: -3px; }

/* The panels are the color of a refuge. */
.panel {
  position: fixed;
  padding: 0.6rem 0.85rem;
  border-radius: 0.9rem;
  color: #f6f0ff;
  background: rgb(36 22 78 / 0.95);
  box-shadow: 0 2px 12px rgb(20 8 50 / 0.3);
  font-size: 0.8125rem;
  line-height: 1.4;
  user-select: none;
}
.panel p { margin: 0; font-variant-numeric: tabular-nums; }
.panel .muted { color: #c5b8ec; }
.panel h1, .panel h2 { margin: 0; font: italic 600 1.15rem/1.3 Georgia, serif; }

dialog { color: #f6f0ff; background: #24164e; }

.notice { top: 50%; left: 50%; translate: -50% -50%; font-size: 1rem; }

.status-panel { top: 0.75rem; left: 0.75rem; pointer-events: none; }
.tally { display: flex; gap: 1px; margin: 0.35rem 0 0.25rem; }
.tally span { flex: 1; height: 6px; min-width: 3px; border-radius: 3px; background: #f6f0ff; transition: translate 0.5s, background 0.5s; }
.tally .below { translate: 0 3px; background: #ff8a5c; }

.controls { top: 0.75rem; right: 0.75rem; display: flex; gap: 2px; padding: 0.25rem; }
.controls [aria-pressed="true"] { background: #6f4fe0; }

.dial { right: 0.75rem; bottom: 0.75rem; padding: 0.25rem 0.25rem 0.4rem; text-align: center; }
.dial svg { display: block; width: 8.5rem; touch-action: none; cursor: grab; overflow: visible; }
.dial .sky { fill: #e9d3a0; transition: fill 3s; }
.dial.night .sky { fill: #151a3c; }
.dial .ring { fill: none; stroke: rgb(120 90 140 / 0.35); stroke-width: 0.7; stroke-dasharray: 1.5 2.5; }
.dial .tower { fill: #f4eee8; stroke: #3b2870; stroke-width: 1; }
.dial .shadow { stroke-width: 8; stroke-linecap: round; mix-blend-mode: multiply; }
.dial .from-red { stroke: #4f8bff; }
.dial .from-blue { stroke: #ec5f80; }
.dial .sun { stroke: white; stroke-width: 1.5; }
.dial .sun:focus { outline: none; }
.dial .sun:focus-visible { stroke: #24164e; stroke-width: 3; }
.dial .sun-red { fill: #ff4d3d; filter: drop-shadow(0 0 4px #ff4d3d); }
.dial .sun-blue { fill: #3d9bff; filter: drop-shadow(0 0 4px #3d9bff); }
.dial.night .sun { opacity: 0.55; }

.hint, .card-panel { left: 0.75rem; bottom: 0.75rem; max-width: calc(100vw - 11.5rem); }
.hint { margin: 0; pointer-events: none; }
.card-panel { width: 22rem; }
.card-panel header { display: flex; justify-content: space-between; align-items: center; }
.card-panel label { display: flex; align-items: center; gap: 0.5rem; margin: 0.25rem 0; font: inherit; }
.card-panel progress { flex: 1; width: auto; min-width: 0; accent-color: #ff8a5c; --primary: #ff8a5c; }
.card-panel progress, .card-panel progress::-webkit-progress-bar { background: #4a3890; }

@media (max-width: 640px) {
  .controls { flex-direction: column; }
  .dial svg { width: 6.5rem; }
  .hint, .card-panel { max-width: calc(100vw - 9.25rem); }
  .thought { min-height: 2.8em; }
  .lesson { display: none; }
}

@media (max-height: 520px) {
  .dial svg { width: 5.5rem; }
}
