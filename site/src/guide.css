.guide h2 {
  margin: 0.25rem 0 0.7rem;
  font: italic 600 1.25rem/1.3 var(--font-heading);
  color: var(--paper);
}

ul { display: grid; gap: 0.8rem; margin: 0; padding: 0; list-style: none; }

li {
  display: grid;
  grid-template-columns: 2.4rem 1fr;
  align-items: center;
  gap: 0.8rem;
  margin: 0;
}

li p { margin: 0; font-size: 0.93rem; line-height: 1.4; color: #b4c6d3; }
b { color: #fff; font-weight: 600; }

.sample {
  display: grid;
  place-items: center;
  width: 2.4rem;
  height: 2.4rem;
  border-radius: 5px;
  background: #1f4f6b;
  font-size: 1.2rem;
}

.sample.foggy { background: #dbe4e8; }

.lamp {
  display: grid;
  place-items: center;
  width: 1.4rem;
  height: 1.4rem;
  border-radius: 50%;
  background: var(--lamp);
  color: #2a1c05;
  font: 700 0.9rem/1 var(--font-sans);
}
