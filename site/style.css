@import "stet/look";

@palette { color: #c9852b; gray: warm }

:root {
  --font-heading: "Iowan Old Style", "Palatino Linotype", Palatino, Georgia, "Liberation Serif", serif;
  --night: #070d1a;
  --starlight: #f3ead3;
  --paper: #f5eedb;
  --ink: #2e2a20;
  --faded-ink: #6b614a;
  --rule: #ddd1b1;
  --pin: #d6362b;
}

.game {
  display: grid;
  grid-template-columns: 1fr 21.25rem;
  height: 100dvh;
}

/* The planet, and what floats over it. */

.stage {
  position: relative;
  overflow: hidden;
  container-type: size;
  color: var(--starlight);
  background: radial-gradient(circle at 50% 48%, #14284a, var(--night) 75%);
  user-select: none;
}

#globe {
  position: absolute;
  inset: 0;
  width: 100%;
  height: 100%;
  touch-action: none;
  cursor: grab;
}

#globe.over-land { cursor: move }
#globe.over-knob { cursor: pointer }
#globe.holding { cursor: grabbing }

.stage h1 {
  position: absolute;
  top: 2.5cqmin;
  left: 3cqmin;
  margin: 0;
  width: 6em;
  font-size: clamp(0.9rem, 3.4cqmin, 2.2rem);
  font-style: italic;
  font-weight: 400;
  line-height: 1.05;
  text-shadow: 0 0 0.4rem var(--night);
  pointer-events: none;
}

.zoom {
  position: absolute;
  top: 1.25rem;
  right: 0.75rem;
  display: flex;
  gap: 0.25rem;
  pointer-events: none;
}

.zoom > div { position: static }

.zoom button { background: #1c2f4d; pointer-events: auto }
.zoom .switch { width: 2rem; height: 2rem; min-height: 0; padding: 0 }

.controls {
  position: absolute;
  inset: auto 0.75rem 0.75rem;
  display: flex;
  align-items: center;
  gap: 0.75rem;
  max-width: 40.25rem;
  min-height: 3.5rem;
  margin: 0 auto;
  padding: 0.3rem 0.55rem;
  border: 1px solid rgb(255 255 255 / 0.1);
  border-radius: 1.75rem;
  background: rgb(10 20 38 / 0.85);
}

.controls button {
  flex: none;
  width: 2.5rem;
  height: 2.5rem;
  border: 0;
  border-radius: 50%;
  color: var(--night);
  background: var(--starlight);
  touch-action: manipulation;
}

.controls button:disabled { opacity: 0.2 }
.controls button[aria-pressed="true"] { color: #fff; background: var(--pin) }

.coach {
  flex: 1;
  margin: 0;
  line-height: 1.35;
  text-align: center;
  text-wrap: balance;
}

.timeline {
  display: flex;
  flex: 1;
  flex-wrap: wrap;
  align-items: baseline;
  justify-content: space-between;
  padding-inline-end: 1rem;
}

.timeline input { width: 100%; min-height: 0; height: 1.25rem; margin: 0 }
.date { font: italic 1.15rem var(--font-heading) }

/* The field notebook. */

.notebook {
  display: flex;
  flex-direction: column;
  min-height: 0;
  color: var(--ink);
  background: var(--paper);
}

.notebook > header {
  display: grid;
  grid-template-columns: 1fr auto;
  align-items: baseline;
  gap: 0.6rem;
  padding: 1.25rem 1.25rem 0.25rem;
}

.notebook h2 { margin: 0; font: 600 1.5rem var(--font-heading); letter-spacing: 0 }
.notebook h2 small, .tally { margin: 0; color: var(--faded-ink); font: 0.875rem var(--font-sans) }
.notebook progress { grid-column: 1 / -1; width: 100%; background: var(--rule) }
.notebook ul { margin: 0; padding: 0; list-style: none; outline: none }

.notebook > footer {
  display: flex;
  gap: 0.3rem;
  padding: 0.9rem 1.25rem;
  border-top: 1px solid var(--rule);
}

.notebook footer button:not(.primary, .ghost) { background: #e7dbbb }
.notebook footer button:not(.primary, :disabled):hover { background: var(--rule) }

.pages {
  position: relative;
  flex: 1;
  padding: 0 1.25rem 1rem;
  overflow-y: auto;
}

.pages h3 {
  margin: 1.25rem 0 0.5rem;
  color: var(--faded-ink);
  font: 600 0.7rem var(--font-sans);
  letter-spacing: 0.14em;
  text-transform: uppercase;
}

.landmasses li { border-top: 1px solid var(--rule) }

.landmasses button {
  display: flex;
  flex-wrap: wrap;
  align-items: center;
  gap: 0.2rem;
  width: calc(100% + 1rem);
  margin: 0 -0.5rem;
  padding: 0.35rem 0.5rem;
  border-radius: 0.4rem;
  text-align: start;
}

.landmasses button span { margin-inline-end: auto; font: italic 1.1rem/1.5 var(--font-heading) }
.landmasses .pin { display: inline; margin-inline-start: 0.3rem; fill: var(--pin) }
.landmasses button:hover { background: #ebe1c6 }
.landmasses button[aria-pressed="true"] { color: var(--starlight); background: #1b4560 }

.landmass-name { margin: 0; font: italic 2.6rem/1.1 var(--font-heading) }
.verdict { margin: 0.6rem 0 0 }

.legend {
  display: grid;
  grid-template-columns: 1fr 1fr;
  gap: 0.4rem 0.5rem;
  font-size: 0.8rem;
  line-height: 1.1;
}

.legend li { display: flex; align-items: center; gap: 0.35rem }
.legend .matched { color: #36683f }

.specimen {
  display: block;
  width: 1.65rem;
  max-width: none;
  border-radius: 50%;
  box-shadow: 0 0 0 1px rgb(46 42 32 / 0.25);
}

.specimen path { fill: none; stroke-width: 1.6; stroke-linejoin: round }

dialog.paper { color: var(--ink); background: var(--paper) }
dialog.paper h2 { outline: none }
dialog.paper p { margin: 0 }
dialog.paper summary { font-weight: 600 }

/* On a narrow stage, the advice would wrap so often that the bar left no room for the planet. */
@container (max-width: 36rem) {
  .controls:has(.coach) { inset-inline: 0.5rem; gap: 0.3rem; padding-inline: 0.4rem }
  .coach { font-size: 0.8rem }
}

/* On a tall screen, the notebook scrolls under the planet. */
@media (max-aspect-ratio: 1), (max-width: 40rem) {
  :root { --stage-height: min(74svh, 100vw + 11rem) }
  .game { display: block; height: auto; min-height: 100dvh; background: var(--paper) }
  .stage { position: sticky; top: 0; z-index: 1; height: var(--stage-height) }
  .stage h1 { top: 1.6rem; left: 1rem; right: 10rem; width: auto; font-size: 1.25rem }
  .notebook > footer { border: 0; padding-bottom: 0 }
  :is(.pages, .notebook > footer) button { scroll-margin-top: calc(var(--stage-height) + 1.5rem) }
  .pages { order: 1 }
  .controls { inset-inline: 0.5rem; gap: 0.4rem; padding-inline: 0.4rem }
  .coach, .timeline { font-size: 0.8rem }
  .timeline { display: grid; justify-content: stretch }
}
