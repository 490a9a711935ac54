.notes { display: flex; flex-direction: column; gap: 0.7rem; min-width: 0; }

.pad {
  flex: auto;
  display: flex;
  flex-direction: column;
  overflow: hidden;
  border-radius: 10px;
  background: var(--panel);
}

.page {
  display: grid;
  align-content: start;
  justify-items: start;
  gap: 0.5rem;
  padding: 1rem 1.2rem;
  font: 1.08rem/1.45 var(--font-heading);
}

.page :global(h2) {
  margin: 0;
  font: italic 600 1.25rem/1.3 var(--font-heading);
  color: var(--paper);
}

.page :is(h2, p).alarm { color: #ff958b; }
.page :global(p) { margin: 0; }
.page :global(strong) { color: var(--lamp); }
.page :global(:is(button, .button)) { font: 600 0.9rem var(--font-sans); }
.page :global(.details), .trouble { display: grid; justify-self: stretch; gap: inherit; }
.upshot { display: grid; justify-items: start; gap: inherit; }

/* A night can have dozens of guesses, so they run on like words. */
.guesses { color: var(--pencil); }
.guesses ol { display: inline; margin: 0; padding: 0; counter-reset: guess; }
.guesses li { display: inline-block; margin: 0 0 0 0.7em; counter-increment: guess; }
.guesses li::before { content: counter(guess) ". "; }

progress { width: 100%; }

/* The town takes whatever room the words leave. */
.town { container: town / size; position: relative; flex: 1; }

/* On a small screen the tools and notes stay in reach at its foot. */
@media (width < 70rem) {
  .notes {
    position: sticky;
    bottom: 0;
    z-index: 1;
    flex-direction: column-reverse;
    gap: 0.4rem;
    max-height: var(--notes-height);
    overflow-y: auto;
    margin-inline: calc(-1 * var(--margin));
    padding: 0.5rem var(--margin);
    background: var(--night);
    box-shadow: 0 -6px 14px #0008;
  }

  .page {
    display: flex;
    flex-direction: column;
    align-items: start;
    gap: 0.3rem;
    overflow-y: auto;
    padding: 0.5rem 0.75rem;
    font-size: 0.98rem;
    line-height: 1.3;
  }

  /* The words get what room the buttons leave. If that's less than this, the notes scroll whole. */
  .pad { min-height: 3rem; }

  /* A long hint's reasons scroll, as do a solved night's tracks. What's around them stays put. */
  .page > :global(*) { flex: none; }

  /* A glow shows that there's more to read. The first layer scrolls up to cover it at the end. */
  .page > :global(.details) {
    flex: initial;
    align-self: stretch;
    min-height: 1lh;
    overflow-y: auto;
    background:
      linear-gradient(var(--panel), var(--panel)) bottom / 100% 1.5rem no-repeat local,
      linear-gradient(#0000, #5db8ff66) bottom / 100% 1.25rem no-repeat;
  }

  .notes:not(.solved) h2:not(.alarm) { display: none; }
}

/* On the smallest phones, a heading gives up its line to what Pencil the opposite will mark. */
@media (width < 22rem) or (height < 22rem) {
  h2.optional { display: none; }
}

/* On a phone on its side, the notes go down the right. */
@media (27.5rem <= width < 70rem) and (height < 32rem) and (orientation: landscape) {
  .notes {
    position: fixed;
    inset: 0 0 0 auto;
    width: var(--notes-width);
    max-height: none;
    margin: 0;
    padding: 0.5rem;
    background: none;
    box-shadow: none;
  }

  .pad { flex: 1; }
}

/* In a low window, a warning and what follows from it have to fit above the endings. */
@media (width < 70rem) and (height < 32rem) {
  .notes.in-pencil .page { gap: 0.2rem; padding-block: 0.3rem; font-size: 0.92rem; line-height: 1.25; }
  .notes.in-pencil h2 { font-size: 1.05rem; }
}

/* At the foot of a low window, Mark it goes beside the conclusion, to leave the reasons some room. */
@media (width < 27.5rem) and (height < 32rem) {
  .upshot { align-self: stretch; grid-template-columns: 1fr auto; align-items: center; }
}
