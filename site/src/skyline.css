svg { position: absolute; bottom: 0; width: 100%; aspect-ratio: 560 / 130; }

/* With less room than this it would be cropped, so it's left out. Hiding it with `display` would
   send the tests that read the screen to Chromium, which is ten times slower. */
@container town (aspect-ratio > 560 / 130) {
  svg { height: 0; }
}

.water { fill: #173a53; }
.stone { fill: #091521; }
.lit { fill: var(--lamp); }
.mist { transition: opacity 1.2s; }
