.lookout { display: grid; align-content: start; gap: 0.4rem; --fade: 0.9s; }

.window {
  position: relative;
  aspect-ratio: 1;
  overflow: hidden;
  border-radius: 10px;
  box-shadow: 0 0 0 3px #8c6a2b, 0 0 0 4px #000, 0 8px 24px #0008;
}

.window > svg { position: absolute; inset: 0; width: 100%; height: 100%; }

.controls { display: flex; flex-wrap: wrap; align-items: center; gap: 0.5rem; }
.controls input { flex: 1 4rem; min-width: 0; }

.clock {
  width: 4.4rem;
  text-align: end;
  font: italic 600 1.05rem var(--font-heading);
  color: var(--paper);
}
