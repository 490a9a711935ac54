.toolbar { display: flex; flex-wrap: wrap; align-items: center; gap: 0.4rem 0.15rem; }
.toolbar button { padding-inline: 0.6rem; }
.tools { --tile-size: 1.5rem; --hull: var(--paper); --sail: #ff9d85; margin-inline-end: 0.4rem; }
.tools [aria-pressed="true"] { background: #24506d; box-shadow: inset 0 0 0 1.5px var(--lamp); }
#pencil { margin-inline-end: 0.15rem; }
#pencil[aria-pressed="true"] { background: var(--pencil); color: var(--night); }

/* A second line of tools would take its room from the notes' words, so each rule below gives up a
   little more to keep them on one. With nothing given up they need 37rem, or 40rem on a touch
   screen, whose buttons are larger.

   Under 70rem they have the window's width, less its margins. From there up they have the notes'
   column in layouts.css, which is 25rem at the least, 32rem from 80rem, and 41rem from 100rem. Down
   the side of a phone, layouts.css gives them two lines. */

/* The arrows are plain enough without their words. With a mouse, the tools then need 32rem. */
@media (80rem <= width < 100rem) {
  .arrow .label { display: none; }
}

/* Without Start over's words too, they need 30rem at most. */
@media (width < 44rem) or (70rem <= width < 80rem) or ((70rem <= width) and (pointer: coarse)) {
  .label { display: none; }
}

/* Less padding makes it 27rem. */
@media (width < 32rem) or (70rem <= width < 80rem) {
  .toolbar button { padding-inline: 0.4rem; }
}

/* With no gaps, and no icons on Pencil and Hint, it's 21rem. */
@media (width < 28rem) or (70rem <= width < 80rem) {
  .toolbar { column-gap: 0; }
  .tools { margin: 0; }
  .tools button { gap: 0; padding-inline-start: 0.15rem; }
  :is(#pencil, #hint) :global(svg) { display: none; }
}

/* With none on Cross and Boat either, it's 19rem, which fits the smallest window. */
@media (width < 22rem) {
  .tools :global(svg) { display: none; }
  .tools button { padding-inline: 0.4rem; }
}
