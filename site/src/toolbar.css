.toolbar { display: flex; flex-wrap: wrap; align-items: center; gap: 0.4rem 0.15rem; }
.toolbar button { padding-inline: 0.6rem; }
.tools { --tile-size: 1.5rem; --hull: var(--paper); --sail: #ff9d85; margin-inline-end: 0.4rem; }
.tools [aria-pressed="true"] { background: #24506d; box-shadow: inset 0 0 0 1.5px var(--lamp); }

@media (width < 36rem) or (70rem <= width < 80rem) {
  .label { display: none; }
}

@media (width < 26rem) {
  .toolbar button { padding-inline: 0.4rem; }
}

@media (width < 70rem) and (height < 32rem) and (orientation: landscape) {
  .label { display: none; }
  .tools { flex-basis: 100%; margin: 0; }
  .tools button { flex: 1; }
}
