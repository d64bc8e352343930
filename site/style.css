@import "stet/look";

@palette { color: #7c8cff }

/* The page is dark on a screen. The light colors are for paper. */
:root {
  --radius: 8px;
  --spacing: 3.5px;
  --about-width: 12.5rem;
  --background: light-dark(#fff, #0b0f22);
  --card: light-dark(#fff, #131933);
  --popover: light-dark(#fff, #1a2142);
  --muted: light-dark(#f3f4fa, #1d2447);
  --secondary: light-dark(#eceef7, #1e2548);
  --accent: light-dark(#e8eaf6, #242c54);
  --input: light-dark(#757b96, #7a83b0);
  --muted-foreground: light-dark(#565b74, #a5accd);
  --border: light-dark(#d9dcea, #272f55);
  --grid: light-dark(#0000000f, #ffffff0d);
  --calls: light-dark(#0b7285, #5fd4ec);
  --minutes: light-dark(#7048c9, #bda4ff);
  --need: light-dark(#9a6200, #ffc857);
  --shift: light-dark(#18794e, #6fdcab);
  --booked: light-dark(#3b4cc0, #9db0ff);
  --late: light-dark(#b4500f, #ff9f68);
  --overloaded: light-dark(#c2255c, #ff6b8b);
  font-variant-numeric: tabular-nums;
}

p { margin: 0; }

.app { display: grid; gap: 0.75rem; max-width: 100rem; margin: auto; padding: 0.9rem 1.25rem 2rem; }
.app > * { min-width: 0; }

.masthead { display: flex; flex-wrap: wrap; align-items: center; gap: 0.6rem 1.5rem; }
.masthead hgroup { flex: 1 1 22rem; margin: 0; }
.masthead h1 { display: flex; align-items: center; gap: 0.5rem; margin: 0; font-size: 1.35rem; }
.masthead h1 svg { color: var(--need); }
.masthead p { font-size: 0.85rem; color: var(--muted-foreground); }

.panel { border: 1px solid var(--border); border-radius: 12px; background: var(--card); }
.toolbar { --gap: 0.4rem; }

.notice {
  margin-bottom: 0.65rem;
  padding-bottom: 0.65rem;
  border-bottom: 1px solid var(--border);
  font-size: 0.82rem;
}

.summary { padding: 0.8rem 1rem; }
.workspace { display: grid; grid-template-columns: minmax(0, 1fr); gap: 0.75rem; }

@media screen and (min-width: 1121px) {
  .workspace { grid-template: auto 1fr / minmax(0, 1fr) 16.5rem; align-items: start; }
  .timeline { grid-area: 1 / 1 / 3; }
}

/* Each chart has a color and a height of its own. */
.tone-calls { --tone: var(--calls); --plot-height: clamp(8rem, 16vh, 13rem); }
.tone-minutes { --tone: var(--minutes); --plot-height: clamp(5.5rem, 11vh, 9rem); }
.tone-need { --tone: var(--need); --plot-height: clamp(7.5rem, 15vh, 12rem); }
.tone-shift { --tone: var(--shift); --plot-height: 8.5rem; }
.tone-absence { --tone: var(--late); --plot-height: 7rem; }
.tone-overloaded { --tone: var(--overloaded); }

/* A field that stands in a sentence. */
label.inline {
  display: flex;
  flex-wrap: wrap;
  align-items: center;
  gap: 0.35rem;
  font-size: 0.82rem;
  font-weight: 400;
}

label.inline :is(select, input:not([type])) {
  min-height: 1.7rem;
  padding-block: 0;
  font-size: inherit;
}

label.inline input:not([type]) { width: 2.7rem; padding-inline: 0.2rem; text-align: center; }
label.inline select { width: auto; }
input:user-invalid { border-color: var(--overloaded); }

.plot-note {
  position: absolute;
  inset: 0;
  display: grid;
  place-content: center;
  padding: 1rem;
  text-align: center;
}

.plot-note[role="alert"] { color: var(--late); }

/* A drawing fills its plot, and is flipped so that its coordinates run upward. */
.drawing {
  position: absolute;
  inset: 0;
  width: 100%;
  height: 100%;
  overflow: visible;
  scale: 1 -1;
  pointer-events: none;
}

.drawing .line {
  fill: none;
  stroke: var(--tone);
  stroke-width: 2.25;
  stroke-linejoin: round;
  vector-effect: non-scaling-stroke;
}

.half-hours {
  position: absolute;
  inset: 0;
  display: grid;
  grid-template: 100% / repeat(var(--columns), minmax(0, 1fr));
}

.legend {
  display: flex;
  flex-wrap: wrap;
  gap: 0.1rem 0.8rem;
  font-size: 0.75rem;
  color: var(--muted-foreground);
}

.legend span { display: inline-flex; align-items: center; gap: 0.35rem; }
.swatch { width: 0.8rem; height: 0.8rem; border-radius: 2px; }

@media screen and (max-width: 820px) {
  .app { padding-inline: 0.5rem; }
  .tone-calls, .tone-minutes, .tone-need { --plot-height: 9rem; }
}

@media print {
  .app { padding: 0; print-color-adjust: exact; }
  .toolbar, .masthead p, .notice button, .actions, .suggestion { display: none; }
}
