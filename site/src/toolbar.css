.toolbar { display: flex; flex-wrap: wrap; align-items: center; gap: 0.4rem 0.15rem; }
.toolbar button { padding-inline: 0.6rem; }
.tools { --tile-size: 1.5rem; --hull: var(--paper); --sail: #ff9d85; margin-inline-end: 0.4rem; }
.tools [aria-pressed="true"] { background: #24506d; box-shadow: inset 0 0 0 1.5px var(--lamp); }
#pencil { margin-inline-end: 0.15rem; }
#pencil[aria-pressed="true"] { background: var(--pencil); color: var(--night); }

@media (width < 44rem) or (70rem <= width < 80rem) or ((70rem <= width) and (pointer: coarse)) {
  .label { display: none; }
}

/* The arrows are plain enough without their words, which makes room for Start over's. */
@media (80rem <= width < 100rem) {
  .arrow .label { display: none; }
}

@media (width < 32rem) or (70rem <= width < 80rem) {
  .toolbar button { padding-inline: 0.4rem; }
}

@media (width < 28rem) or (70rem <= width < 80rem) {
  .toolbar { column-gap: 0; }
  .tools { margin: 0; }
  .tools button { gap: 0; padding-inline-start: 0.15rem; }
  :is(#pencil, #hint) :global(svg) { display: none; }
}

/* A second line of tools would take its room from the notes' words. */
@media (width < 22rem) {
  .tools :global(svg) { display: none; }
  .tools button { padding-inline: 0.4rem; }
}

@media (27.5rem <= width < 70rem) and (height < 32rem) and (orientation: landscape) {
  .toolbar button { padding-inline: 0.4rem; }
  .label { display: none; }
  .tools { flex-basis: 100%; margin: 0; }
  .tools button { flex: 1; }
}
