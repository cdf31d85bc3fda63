@import "stet/look";

@palette { color: #e3a857; gray: warm }

:root { --font-size: 14px; --radius: 7px; }
html, body { margin: 0; height: 100%; overflow: hidden; }

main {
  position: fixed;
  inset: 0;
  display: grid;
  grid-template: "panel bench" minmax(0, 1fr) "panel caption" 48px / 264px minmax(0, 1fr);
  padding: 0;
}

canvas { grid-area: bench; width: 100%; height: 100%; touch-action: none; cursor: crosshair; }
canvas.with-hand { cursor: pointer; }
canvas.can-grab { cursor: grab; }

h1, .caption { font-family: "Iowan Old Style", Palatino, Georgia, serif; }
h1 { margin: 0; font-size: 22px; font-weight: 500; }

h2 {
  margin: 0;
  color: var(--muted-foreground);
  font-size: 11px;
  font-weight: 600;
  letter-spacing: 0.08em;
  text-transform: uppercase;
}

.caption {
  grid-area: caption;
  place-self: center;
  max-width: none;
  margin: 0 12px;
  font-size: 15px;
  line-height: 1.25;
  text-align: center;
}

.no-gpu { grid-area: bench; place-self: center; }

/* It lies over the edge of the bench, so that the paper needn't move to make room. */
.shelf-full {
  grid-area: bench;
  place-self: end center;
  margin: 0;
  padding: 1px 12px;
  border-radius: var(--radius) var(--radius) 0 0;
  background: var(--background);
  color: var(--primary-text);
  pointer-events: none;
}

.shelf-buttons {
  grid-area: bench;
  place-self: start center;
  display: flex;
  flex-wrap: wrap;
  align-items: center;
  gap: 6px;
  padding: 6px 12px;
  border-radius: 0 0 var(--radius) var(--radius);
  background: var(--background);
}

.shelf-buttons:not(:focus-within) { opacity: 0; pointer-events: none; }

/* A notice lies over the caption. Presses go through it, in case it reaches up over the paper. */
.toasts { --toasts-left: 272px; --toasts-inset: auto 8px 2px var(--toasts-left); width: auto; max-width: none; pointer-events: none; }
.toast { width: 100%; max-width: none; pointer-events: none; }
.toast button { pointer-events: auto; }
.toast button[aria-label="Dismiss"] { display: none; }

/* Here it may take several lines and reach the one about a full shelf, so it goes to the top. */
@media (max-width: 1000px) {
  main:has(.shelf-full) .toasts { --toasts-inset: 8px 8px auto var(--toasts-left); }
}

/* The panel */

aside {
  grid-area: panel;
  display: flex;
  flex-direction: column;
  gap: 12px;
  padding: 14px 16px;
  overflow-y: auto;
}

aside section { display: grid; gap: 7px; }
aside button:where(:not(dialog *)) { min-width: 0; padding-inline: 4px; font-size: 13px; }

.pairs { display: grid; grid-template-columns: 1fr 1fr; gap: 6px; }
.triples { display: grid; grid-template-columns: 1fr 1.15fr 1fr; gap: 6px; }
.minor { display: flex; justify-content: space-between; }
.extras { margin-top: auto; }
.plotting, .clearing { display: flex; gap: 6px; }
.plotting { margin-top: 4px; }
:is(.plotting, .clearing) button { flex: auto; }
.tools { display: flex; gap: 4px; }
.tools button { flex: auto; flex-direction: column; gap: 3px; height: 50px; padding-inline: 0; font-size: 12px; }
:is(.tools, .triples) button[aria-pressed="true"] { box-shadow: inset 0 0 0 1px var(--primary); color: var(--primary-text); }

.inks { display: flex; justify-content: space-around; padding-top: 5px; }
.inks button { width: 26px; height: 26px; min-height: 0; border-radius: 50%; }
.inks button[aria-pressed="true"] { box-shadow: 0 0 0 2px var(--background), 0 0 0 4px var(--foreground); }

/* The rows are close enough for all the keys to be listed in a window 700 pixels high. */
dl.shortcuts > div { padding-block: 3px; }

/* The figures */

.in-shaker { --key: #7d8590; }
.on-paper { --key: #f1e9d6; }
.in-prints { --key: #e8386d; }

.shares { display: flex; height: 7px; border-radius: 4px; overflow: hidden; }
.shares span { background: var(--key); }

.figures dl { display: grid; gap: 2px; margin: 0; font-size: 13px; }
.figures dl div { display: flex; align-items: center; gap: 8px; }
.figures dl div::before { content: ""; width: 8px; height: 8px; border-radius: 50%; background: var(--key); }
.figures dd { margin: 0 0 0 auto; font-variant-numeric: tabular-nums; }
.figures .total { padding-top: 2px; border-top: 1px solid var(--border); }

@media (orientation: portrait) {
  main { grid-template: "bench" minmax(0, 1fr) "caption" 48px "panel" 228px / minmax(0, 1fr); }
  aside { padding: 0 12px 12px; }
  .toasts { --toasts-left: 8px; --toasts-inset: auto 8px 230px var(--toasts-left); }
  h1 { order: 1; }
  .caption { font-size: 13px; }
}
