.tracks {
  position: absolute;
  inset: 0;
  width: 100%;
  height: 100%;
  pointer-events: none;
  animation: emerge 1s ease var(--ripple, 0s) backwards;
}

.smuggler {
  --sail: currentColor;
  --hull: #fff;
  --boat-edge: #0c1a27;
  transition: translate 0.9s ease-in-out;
}

.wake { fill: currentColor; stroke: currentColor; stroke-width: 8; stroke-linecap: round; }

.wake path {
  opacity: 0;
  stroke-dasharray: 1 2;
  stroke-dashoffset: 1;
  transition: stroke-dashoffset 0.9s ease-in-out, opacity 0.2s;
}

.wake .sailed { opacity: 1; stroke-dashoffset: 0; }

.manifest { display: grid; gap: 0.3rem; width: 100%; margin: 0; padding: 0; list-style: none; }

.manifest li {
  display: flex;
  flex-wrap: wrap;
  align-items: baseline;
  justify-content: space-between;
  gap: 0 1rem;
  margin: 0;
}

.route { font: 0.9rem var(--font-sans); font-variant-numeric: tabular-nums; }

@keyframes emerge { from { opacity: 0; } }
