/* These are the notes on a wide screen. layouts.css fits them to smaller ones. */
.notes { display: flex; flex-direction: column; gap: 0.7rem; min-width: 0; }

.pad {
  flex: auto;
  display: flex;
  flex-direction: column;
  overflow: hidden;
  border-radius: 10px;
  background: var(--panel);
}

.page {
  display: grid;
  align-content: start;
  justify-items: start;
  gap: 0.5rem;
  padding: 1rem 1.2rem;
  font: 1.08rem/1.45 var(--font-heading);
}

.page :global(h2) {
  margin: 0;
  font: italic 600 1.25rem/1.3 var(--font-heading);
  color: var(--paper);
}

.page :is(h2, p).alarm { color: #ff958b; }
.page :global(p) { margin: 0; }
.page :global(strong) { color: var(--lamp); }
.page :global(:is(button, .button)) { font: 600 0.9rem var(--font-sans); }
.page :global(.details), .trouble { display: grid; justify-self: stretch; gap: inherit; }
.upshot { display: grid; justify-items: start; gap: inherit; }

/* A night can have dozens of guesses, so they run on like words. */
.guesses { color: var(--pencil); }
.guesses ol { display: inline; margin: 0; padding: 0; counter-reset: guess; }
.guesses li { display: inline-block; margin: 0 0 0 0.7em; counter-increment: guess; }
.guesses li::before { content: counter(guess) ". "; }

progress { width: 100%; }

/* The town takes whatever room the words leave. */
.town { container: town / size; position: relative; flex: 1; }
