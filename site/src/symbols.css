.tile {
  display: block;
  width: var(--tile-size, 100%);
  height: var(--tile-size, 100%);
  pointer-events: none;
}

.cross, .carried { fill: none; stroke-linecap: round; stroke-linejoin: round; }
.cross { stroke: #ff9d85; stroke-width: 9; animation: stamp 0.18s ease-out; }

.carried {
  stroke: #a9cbdd;
  stroke-width: 5;
  animation: stamp 0.4s ease-out var(--ripple, 0s) backwards;
}

.boat {
  stroke: var(--boat-edge, none);
  stroke-width: 5;
  stroke-linejoin: round;
  paint-order: stroke;
  animation: stamp 0.2s ease-out;
}

.hull { fill: var(--hull, #14273a); }
.sail { fill: var(--sail, #8a2f22); }
.stranded { --hull: var(--alarm); --sail: var(--alarm); rotate: 24deg; }

@keyframes stamp { from { opacity: 0; scale: 1.6; } }
