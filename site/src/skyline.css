svg { position: absolute; bottom: 0; width: 100%; aspect-ratio: 560 / 130; }

.water { fill: #173a53; }
.stone { fill: #091521; }
.lit { fill: var(--lamp); }
.mist { transition: opacity 1.2s; }
