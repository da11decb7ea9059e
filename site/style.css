@import "stet/look";

@palette { color: #ffd27a; gray: cool }

/* The canvas has the first six of these colors too, in picture/pen.stet. */
:root {
  --night: #12152e;
  --gold: #ffd27a;
  --coral: #ff6f7d;
  --mist: #a9b4e6;
  --ghost: #7fe9ee;
  --cream: #fff4e0;
  --panel: #191d3c;
  --line: #30365f;
  --font-heading: "Iowan Old Style", "Palatino Linotype", Palatino, Georgia, "Liberation Serif", serif;
}

body { background: var(--night) }

.game {
  display: grid;
  grid-template-rows: auto minmax(0, 1fr);
  height: 100dvh;
  background: var(--night);
  color: var(--cream);
}

.game > header {
  display: flex;
  align-items: center;
  gap: 0.5rem 1.5rem;
  padding: 0.6rem 1.25rem;
  border-bottom: 1px solid var(--line);
}

h1 {
  font-size: 1.35rem;
  font-weight: 400;
  font-style: italic;
  white-space: nowrap;
}

main {
  display: grid;
  grid-template: "sky panel" minmax(0, 1fr) "strip panel" auto / minmax(0, 1fr) 22.5rem;
}

.sky {
  grid-area: sky;
  position: relative;
}

canvas {
  position: absolute;
  width: 100%;
  height: 100%;
  touch-action: none;
}
