@import "stet/look";
@import "./layouts.css";

@palette { color: #f2b447; gray: cool }

:root {
  --font-heading: "Iowan Old Style", "Palatino Linotype", Palatino, Georgia, "Liberation Serif", serif;
  --night: #0c1a27;
  --panel: #13283a;
  --paper: #eee4cb;
  --ink: #22303c;
  --faded-ink: #5f5c50;
  --lamp: #ffc453;
  --pencil: #d9c8ff;
  --graphite: #4a3583;
  --alarm: #ff6b5e;
}

.harbor {
  --secondary: #21415a;
  --muted: #1a3449;
  --accent: #26496a;
  --card: var(--panel);
  --popover: var(--panel);
  --background: var(--night);
}

html, body { background: var(--night); }

.harbor { min-height: 100dvh; background: linear-gradient(#16314a, var(--night) 26rem); }

.harbor dialog h2 { font: 600 1.5rem var(--font-heading); color: var(--paper); }

.masthead {
  display: flex;
  flex-wrap: wrap;
  align-items: center;
  justify-content: space-between;
  gap: 0.5rem 1.5rem;
  padding: 1.1rem 0 1rem;
}

.masthead h1 {
  margin: 0;
  font: 600 clamp(1.6rem, 3vw, 2.3rem)/1.15 var(--font-heading);
  color: var(--paper);
}

.masthead p { margin: 0.15rem 0 0; color: #a9bfcf; }

@media (prefers-reduced-motion: reduce) {
  *, ::before, ::after { animation: none !important; transition: none !important; }
}
