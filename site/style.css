@import "stet/look";

@palette { color: #f2b447; gray: cool }

:root {
  --font-heading: "Iowan Old Style", "Palatino Linotype", Palatino, Georgia, "Liberation Serif", serif;
  --night: #0c1a27;
  --panel: #13283a;
  --paper: #eee4cb;
  --ink: #22303c;
  --faded-ink: #5f5c50;
  --lamp: #ffc453;
  --alarm: #ff6b5e;
}

html, body { background: var(--night); }

.harbor {
  min-height: 100dvh;
  padding: 0 max(clamp(0.5rem, 1.6vw, 1.75rem), 50vw - 56rem) 1.5rem;
  background: linear-gradient(#16314a, var(--night) 26rem);
}

.harbor main { display: grid; gap: 1rem; }

.masthead { display: flex; flex-wrap: wrap; align-items: center; justify-content: space-between; gap: 0.5rem 1.5rem; padding: 1.1rem 0 1rem; }
.masthead h1 { margin: 0; font: 600 clamp(1.6rem, 3vw, 2.3rem)/1.15 var(--font-heading); color: var(--paper); }
.masthead p { margin: 0.15rem 0 0; color: #a9bfcf; }

.charts { display: grid; grid-template-columns: repeat(6, 1fr); gap: clamp(0.4rem, 0.7vw, 0.8rem); }

.desk { display: grid; grid-template-columns: minmax(0, 1.25fr) clamp(16rem, 100dvh - 31rem, 28vw) minmax(0, 1fr); gap: 1.5rem 2rem; margin-top: 0.4rem; }

/* The row folds into two or three, and the tools and notes stay in reach at the foot of the screen. */
@media (width < 70rem) {
  .charts { grid-template-columns: repeat(3, 1fr); }
  .desk { display: contents; }
}

@media (width < 36rem) {
  .charts { grid-template-columns: repeat(2, 1fr); }
}

@media (prefers-reduced-motion: reduce) {
  *, ::before, ::after { animation: none !important; transition: none !important; }
}
