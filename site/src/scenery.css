.stencils { position: absolute; width: 0; height: 0; }

/* The coast is slow to paint, so each layer is kept apart from what changes above it. */
.layer {
  position: absolute;
  inset: 0;
  width: 100%;
  height: 100%;
  pointer-events: none;
  will-change: transform;
}

.sea { background: radial-gradient(circle at 50% 40%, #1f4f6b, #173c56); }

.rule {
  fill: none;
  stroke: #5b839b;
  stroke-opacity: 0.6;
  stroke-width: 1px;
  vector-effect: non-scaling-stroke;
}

/* A chart sets --ripple, so that a change reaches the farther hours later. */
.puff { opacity: 0; transition: opacity var(--fade, 0.45s) ease var(--ripple, 0s); }
.puff.thin { opacity: 0.08; }
.puff.pencilled { opacity: 0.22; }
.puff.thick { opacity: 0.95; }
