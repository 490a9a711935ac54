.endings {
  position: relative;
  display: flex;
  align-items: center;
  gap: 0.4rem;
  padding: 0.25rem 0.25rem 0.25rem 0.75rem;
  border: 2px dashed var(--pencil);
  border-radius: 10px;
  background: var(--panel);
}

/* Drop it keeps its place when another ending is offered, so that one isn't pressed for it. */
b {
  margin-inline-end: 0.5rem;
  font: italic 600 1.1rem/1 var(--font-heading);
  color: var(--pencil);
  white-space: nowrap;
}

/* Where there's only room for the buttons, the title sits on the border. */
@media (width < 22rem) or ((27.5rem <= width < 70rem) and (height < 32rem) and (orientation: landscape)) {
  .endings { flex-wrap: wrap; margin-top: 0.3rem; padding: 0.5rem 0.25rem 0.25rem; }
  b { position: absolute; top: -0.55rem; left: 0.6rem; padding-inline: 0.3rem; background: var(--night); font-size: 0.95rem; }
}

@media (width < 24rem) or ((27.5rem <= width < 70rem) and (height < 32rem) and (orientation: landscape)) {
  .endings button { padding-inline: 0.6rem; }
}
