.tile {
  display: block;
  width: var(--tile-size, 100%);
  height: var(--tile-size, 100%);
  pointer-events: none;
}

.cross, .carried { fill: none; stroke-linecap: round; stroke-linejoin: round; }
.cross { stroke: #ff9d85; stroke-width: 9; animation: stamp 0.18s ease-out; }

.carried {
  stroke: #a9cbdd;
  stroke-width: 5;
  animation: stamp 0.4s ease-out var(--ripple, 0s) backwards;
}

.boat {
  stroke: var(--boat-edge, none);
  stroke-width: 5;
  stroke-linejoin: round;
  paint-order: stroke;
  animation: stamp 0.2s ease-out;
}

.hull { fill: var(--hull, #14273a); }
.sail { fill: var(--sail, #8a2f22); }
.stranded { --hull: var(--alarm); --sail: var(--alarm); rotate: 24deg; }

/* Pencil is told from ink by shape: its squares are hatched, its own marks are boxed in dashes, and
   its boats are only outlines. */
.tile.pencil { background: repeating-linear-gradient(135deg, #b9a2f066 0 1px, #0000 1px 4px); }
.tile.pencil:has(.cross, .boat) { outline: 1.5px dashed var(--pencil); outline-offset: -2px; }
.tile.pencil:has(:not(.stranded) > .boat) { outline-color: var(--graphite); }
.pencil .cross { stroke: #fff; stroke-width: 6; }
.pencil .carried { stroke: #efe8ff; }
.boat.pencil { --hull: #fff; --sail: #fff; stroke: var(--graphite); paint-order: normal; }
.stranded .boat.pencil { --hull: var(--night); --sail: var(--night); stroke: var(--alarm); }

@keyframes stamp { from { opacity: 0; scale: 1.6; } }
