.logbook { width: min(42rem, 100vw - 1rem); max-width: none; }

header { display: flex; align-items: center; justify-content: space-between; }
h2, h3, p { margin: 0; }

h3 {
  display: flex;
  align-items: baseline;
  justify-content: space-between;
  font: italic 600 1.2rem var(--font-heading);
}

h3 small { font: 0.85rem var(--font-sans); color: var(--muted-foreground); }
section { display: grid; gap: 0.25rem; }

.nights { display: grid; grid-template-columns: repeat(15, 1fr); gap: 4px; margin-top: 0.3rem; }

a {
  position: relative;
  display: grid;
  place-items: center;
  aspect-ratio: 1;
  border-radius: 4px;
  background: #1c3850;
  color: #d5e2ea;
  text-decoration: none;
}

a:hover { filter: brightness(1.25); }
a[aria-current] { box-shadow: inset 0 0 0 2px #fff; }
a[data-outcome="begun"] { background: #c9d6de; color: var(--ink); }
a[data-outcome^="solved"] { background: var(--lamp); color: #2a1c05; font-weight: 700; }

a[data-outcome="solved_alone"]::after {
  content: "★";
  position: absolute;
  top: 1px;
  right: 2px;
  font-size: 0.65rem;
  line-height: 1;
}

@media (width < 40rem) {
  .nights { grid-template-columns: repeat(8, 1fr); }
}
