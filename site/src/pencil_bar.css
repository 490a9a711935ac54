.endings {
  position: relative;
  display: flex;
  align-items: center;
  gap: 0.4rem;
  padding: 0.25rem 0.25rem 0.25rem 0.75rem;
  border: 2px dashed var(--pencil);
  border-radius: 10px;
  background: var(--panel);
}

/* Drop it keeps its place when another ending is offered, so that one isn't pressed for it. */
b {
  margin-inline-end: 0.5rem;
  font: italic 600 1.1rem/1 var(--font-heading);
  color: var(--pencil);
  white-space: nowrap;
}

/* The narrowest phones only have room for the buttons, so the title sits on the border. Down the
   side of a phone, layouts.css does the same. */
@media (width < 22rem) {
  .endings { flex-wrap: wrap; margin-top: 0.3rem; padding: 0.5rem 0.25rem 0.25rem; }

  b {
    position: absolute;
    top: -0.55rem;
    left: 0.6rem;
    padding-inline: 0.3rem;
    background: var(--night);
    font-size: 0.95rem;
  }
}

/* Drop it and Pencil the opposite have to fit side by side. */
@media (width < 24rem) {
  .endings button { padding-inline: 0.6rem; }
}
