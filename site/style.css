@import "stet/look";

@palette { color: #f2b447; gray: cool }

:root {
  --font-heading: "Iowan Old Style", "Palatino Linotype", Palatino, Georgia, "Liberation Serif", serif;
  --night: #0c1a27;
  --panel: #13283a;
  --paper: #eee4cb;
  --ink: #22303c;
  --faded-ink: #5f5c50;
  --lamp: #ffc453;
  --pencil: #d9c8ff;
  --graphite: #4a3583;
  --alarm: #ff6b5e;
}

.harbor {
  --secondary: #21415a;
  --muted: #1a3449;
  --accent: #26496a;
  --card: var(--panel);
  --popover: var(--panel);
  --background: var(--night);
}

html, body { background: var(--night); }

.harbor {
  min-height: 100dvh;
  --margin: max(clamp(0.5rem, 1.6vw, 1.75rem), 50vw - 56rem);
  padding: 0 var(--margin) 1.5rem;
  background: linear-gradient(#16314a, var(--night) 26rem);
}

.harbor main { display: grid; gap: 1rem; }

.harbor dialog h2 { font: 600 1.5rem var(--font-heading); color: var(--paper); }

.masthead {
  display: flex;
  flex-wrap: wrap;
  align-items: center;
  justify-content: space-between;
  gap: 0.5rem 1.5rem;
  padding: 1.1rem 0 1rem;
}

.masthead h1 {
  margin: 0;
  font: 600 clamp(1.6rem, 3vw, 2.3rem)/1.15 var(--font-heading);
  color: var(--paper);
}

.masthead p { margin: 0.15rem 0 0; color: #a9bfcf; }

.charts { display: grid; grid-template-columns: repeat(6, 1fr); gap: clamp(0.4rem, 0.7vw, 0.8rem); }

.desk {
  display: grid;
  grid-template-columns: minmax(var(--notes-width, 25rem), 1.25fr) clamp(16rem, 100dvh - 31rem, 28vw) minmax(0, 1fr);
  gap: 1.5rem 2rem;
  margin-top: 0.4rem;
}

@media (width >= 80rem) {
  .desk { --notes-width: 32rem; }
}

/* On a smaller screen the row folds, and reads like lines of text. */
@media (width < 70rem) {
  /* The notes cover at most this much of the foot of the window, which always leaves a few rows of
     squares. What's scrolled into view has to clear them. */
  .harbor {
    --notes-height: min(max(35dvh, 8.75rem) + var(--tools-height, 4.25rem), 100dvh - 4rem);
    --clearance: calc(var(--notes-height) + 0.25rem);
  }

  .charts { grid-template-columns: repeat(3, 1fr); }
  .desk { display: contents; }
  .harbor main { grid-template-columns: 1fr 1fr; gap: 0.5rem 2rem; }
  .charts, .notes { grid-column: 1 / -1; }
}

@media (width < 36rem) {
  .charts { grid-template-columns: repeat(2, 1fr); }
  .harbor main { grid-template-columns: minmax(0, 1fr); }
  .lookout { margin: 0.5rem 0.5rem 0; }
  .masthead { padding: 0.7rem 0 0.6rem; font-size: 0.9rem; }
}

/* With large text, a phone is this narrow, and the tools take two lines. */
@media (width < 19rem) {
  .harbor { --tools-height: 7.5rem; }
}

/* A phone on its side has no room for a chart above the notes, so they go down its right side.
   That takes enough width for the notes and a whole chart. */
@media (27.5rem <= width < 70rem) and (height < 32rem) and (orientation: landscape) {
  .harbor {
    --notes-width: max(17rem, 38vw);
    --clearance: 0.5rem;
    padding-right: calc(var(--notes-width) + 0.25rem);
  }

  .charts { grid-template-columns: repeat(auto-fit, minmax(min(10.75rem, 100%), 1fr)); }
  .chart, .lookout { max-width: calc(100svh - 3rem); }
  .harbor main { grid-template-columns: repeat(auto-fit, minmax(min(14rem, 100%), 1fr)); }
}

@media (prefers-reduced-motion: reduce) {
  *, ::before, ::after { animation: none !important; transition: none !important; }
}
