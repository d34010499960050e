@import "stet/look";

@palette { color: #c9852b; gray: warm }

:root {
  --font-heading: "Iowan Old Style", "Palatino Linotype", Palatino, Georgia, "Liberation Serif", serif;
  --night: #070d1a;
  --starlight: #f3ead3;
}

.game {
  display: grid;
  height: 100dvh;
}

/* The globe, and what floats over it. */

.stage {
  position: relative;
  overflow: hidden;
  color: var(--starlight);
  background: radial-gradient(circle at 50% 48%, #14284a, var(--night) 75%);
  user-select: none;
}

#globe {
  position: absolute;
  inset: 0;
  width: 100%;
  height: 100%;
  touch-action: none;
  cursor: grab;
}

#globe.over-land { cursor: move }
#globe.over-knob { cursor: pointer }
#globe.holding { cursor: grabbing }

.stage h1 {
  position: absolute;
  top: 1.25rem;
  left: 1.5rem;
  margin: 0;
  width: 6em;
  font-size: 1.7rem;
  font-style: italic;
  font-weight: 400;
  line-height: 1.05;
  pointer-events: none;
}

.coach {
  position: absolute;
  inset: auto 1rem 1rem;
  width: fit-content;
  margin: 0 auto;
  padding: 0.4rem 1rem;
  border-radius: 1.1rem;
  background: rgb(7 13 26 / 0.72);
  text-align: center;
  text-wrap: balance;
  pointer-events: none;
}
