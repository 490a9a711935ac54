/* The page has three layouts, and this file has all the rules that tell them apart.

     Desk   70rem wide or more. The six charts are in a row, above the notes, lookout and guide.
     Foot   Any narrower window. The row folds, and the notes stay at the foot of the window.
     Side   A phone on its side. It's Foot, but with the notes down the right.

   What has to change together:
   - toolbar.css fits the tools to the notes' width, so it repeats Desk's 70rem and 80rem.
   - --tools-height has to allow for the lines that the tools take.
   - --clearance is how far a chart, a square or a buoy is scrolled from the foot of the window, so
     it has to clear the notes.
   - windows.tests tries both sides of each layout's edges, and README.md gives them in pixels.

   This sheet comes before the others, so a rule that overrides one of theirs needs a longer
   selector, such as `.harbor .notes`. */

/* Desk, which the other two begin from. */

.harbor {
  --margin: max(clamp(0.5rem, 1.6vw, 1.75rem), 50vw - 56rem);
  padding: 0 var(--margin) 1.5rem;
}

.harbor main { display: grid; gap: 1rem; }
.charts { display: grid; grid-template-columns: repeat(6, 1fr); gap: clamp(0.4rem, 0.7vw, 0.8rem); }

.desk {
  --least-notes-width: 25rem;
  display: grid;
  grid-template-columns:
    minmax(var(--least-notes-width), 1.25fr) clamp(16rem, 100dvh - 31rem, 28vw) minmax(0, 1fr);
  gap: 1.5rem 2rem;
  margin-top: 0.4rem;
}

@media (width >= 80rem) {
  .desk { --least-notes-width: 32rem; }
}

/* Foot. The charts read like lines of text, and the tools and notes stay in reach below them. */

@media (width < 70rem) {
  /* The notes cover at most this much of the window, which always leaves a few rows of squares. */
  .harbor {
    --tools-height: 4.25rem;
    --notes-height: min(max(35dvh, 8.75rem) + var(--tools-height), 100dvh - 4rem);
    --clearance: calc(var(--notes-height) + 0.25rem);
  }

  .harbor main { grid-template-columns: 1fr 1fr; gap: 0.5rem 2rem; }
  .charts { grid-column: 1 / -1; grid-template-columns: repeat(3, 1fr); }
  .desk { display: contents; }

  .harbor .notes {
    grid-column: 1 / -1;
    position: sticky;
    bottom: 0;
    z-index: 1;
    flex-direction: column-reverse;
    gap: 0.4rem;
    max-height: var(--notes-height);
    overflow-y: auto;
    margin-inline: calc(-1 * var(--margin));
    padding: 0.5rem var(--margin);
    background: var(--night);
    box-shadow: 0 -6px 14px #0008;
  }

  /* The words get what room the buttons leave. If that's less than this, the notes scroll whole. */
  .notes .pad { min-height: 3rem; }

  .notes .page {
    display: flex;
    flex-direction: column;
    align-items: start;
    gap: 0.3rem;
    overflow-y: auto;
    padding: 0.5rem 0.75rem;
    font-size: 0.98rem;
    line-height: 1.3;
  }

  /* A long hint's reasons scroll, as do a solved night's tracks. What's around them stays put. */
  .notes .page > * { flex: none; }

  /* A glow shows that there's more to read. The first layer scrolls up to cover it at the end. */
  .notes .page > .details {
    flex: initial;
    align-self: stretch;
    min-height: 1lh;
    overflow-y: auto;
    background:
      linear-gradient(var(--panel), var(--panel)) bottom / 100% 1.5rem no-repeat local,
      linear-gradient(#0000, #5db8ff66) bottom / 100% 1.25rem no-repeat;
  }

  .notes:not(.solved) h2:not(.alarm) { display: none; }
}

/* An upright phone has room for two charts across, with squares that a finger can hit. */
@media (width < 36rem) {
  .harbor main { grid-template-columns: minmax(0, 1fr); }
  .harbor .masthead { padding: 0.7rem 0 0.6rem; font-size: 0.9rem; }
  .charts { grid-template-columns: repeat(2, 1fr); }
  .lookout { margin: 0.5rem 0.5rem 0; }
}

/* With large text, a phone is this narrow, and the tools take two lines. */
@media (width < 19rem) {
  .harbor { --tools-height: 7.5rem; }
}

/* In a low window, a warning and what follows from it have to fit above the pencil's bar. */
@media (width < 70rem) and (height < 32rem) {
  .notes.in-pencil .page {
    gap: 0.2rem;
    padding-block: 0.3rem;
    font-size: 0.92rem;
    line-height: 1.25;
  }

  .notes.in-pencil h2 { font-size: 1.05rem; }
}

/* In a low window that's too narrow for Side, Mark it goes beside the conclusion, to leave the
   reasons some room. */
@media (width < 27.5rem) and (height < 32rem) {
  .notes .upshot { align-self: stretch; grid-template-columns: 1fr auto; align-items: center; }
}

/* Side. There's no room for a chart above the notes, and 27.5rem is enough for one beside them. */

@media (27.5rem <= width < 70rem) and (height < 32rem) and (orientation: landscape) {
  .harbor {
    --side-width: max(17rem, 38vw);
    --clearance: 0.5rem;
    padding-right: calc(var(--side-width) + 0.25rem);
  }

  .harbor main { grid-template-columns: repeat(auto-fit, minmax(min(14rem, 100%), 1fr)); }
  .charts { grid-template-columns: repeat(auto-fit, minmax(min(10.75rem, 100%), 1fr)); }
  .chart, .lookout { max-width: calc(100svh - 3rem); }

  .harbor .notes {
    position: fixed;
    inset: 0 0 0 auto;
    width: var(--side-width);
    max-height: none;
    margin: 0;
    padding: 0.5rem;
    background: none;
    box-shadow: none;
  }

  .notes .pad { flex: 1; }

  /* Cross and Boat have one line, and the other tools a second. */
  .notes .toolbar button { padding-inline: 0.4rem; }
  .notes .label { display: none; }
  .notes .tools { flex-basis: 100%; margin: 0; }
  .notes .tools button { flex: 1; }

  /* The pencil's bar only has room for its buttons, so its title sits on the border. */
  .notes .endings { flex-wrap: wrap; margin-top: 0.3rem; padding: 0.5rem 0.25rem 0.25rem; }
  .notes .endings button { padding-inline: 0.6rem; }

  .notes .endings b {
    position: absolute;
    top: -0.55rem;
    left: 0.6rem;
    padding-inline: 0.3rem;
    background: var(--night);
    font-size: 0.95rem;
  }
}

/* In any layout, a tiny window gives a heading's line to what Pencil the opposite will mark. */
@media (width < 22rem) or (height < 22rem) {
  .notes h2.optional { display: none; }
}
