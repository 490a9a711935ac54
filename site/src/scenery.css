.filters { position: absolute; width: 0; height: 0; }

.layer { position: absolute; inset: 0; width: 100%; height: 100%; pointer-events: none; }
.sea { background: radial-gradient(circle at 50% 40%, #1f4f6b, #173c56); }
.rule { fill: none; stroke: #6f93a8; stroke-opacity: 0.5; stroke-width: 1px; vector-effect: non-scaling-stroke; }

/* A chart sets --ripple, so that a change reaches the farther hours later. */
.puff { fill: #eef3f4; opacity: 0; transition: opacity var(--fade, 0.45s) ease var(--ripple, 0s); }
.puff.thin { opacity: 0.09; }
.puff.thick { opacity: 0.9; }
