.chart {
  container-type: inline-size;
  display: grid;
  grid-template-columns: 0.85rem minmax(0, 1fr);
  min-width: 0;
  padding: 0.35rem 0.5rem 0.5rem 0.2rem;
  border-radius: 3px;
  background: var(--paper);
  color: var(--ink);
  box-shadow: 0 6px 18px #0007;
  scroll-margin-block: 0.5rem var(--clearance, 0.5rem);
  user-select: none;
  -webkit-user-select: none;
}

/* Large text mustn't push the map off the chart, so the heading shrinks to fit. */
header {
  --size: min(1.1rem, 12cqw);
  grid-column: 2;
  display: flex;
  align-items: center;
  justify-content: space-between;
}

h2 { margin: 0; font: italic 600 var(--size)/1.5 var(--font-heading); color: inherit; }

.letters, .numbers {
  display: grid;
  place-items: center;
  font-size: 0.65rem;
  line-height: 1.4;
  color: var(--faded-ink);
}

.letters { grid-column: 2; grid-auto-flow: column; grid-auto-columns: 1fr; }
.numbers { grid-auto-rows: 1fr; }

.map { position: relative; aspect-ratio: 1; background: var(--ink); outline: 1px solid var(--ink); }

.count { display: flex; --tile-size: var(--size); }
.count > :not(.found) { --hull: #cbbf9f; --sail: #cbbf9f; }

.squares {
  position: absolute;
  inset: 0;
  display: grid;
  grid-template: repeat(6, minmax(0, 1fr)) / repeat(6, minmax(0, 1fr));
}

/* A buoy that's silent at this hour is only a dot. */
.mooring {
  position: absolute;
  width: 5px;
  height: 5px;
  translate: -50% -50%;
  border-radius: 50%;
  background: #b98a35;
  pointer-events: none;
}

.buoy {
  position: absolute;
  top: 50%;
  left: 50%;
  pointer-events: auto;
  display: grid;
  place-items: center;
  width: 9.4cqw;
  height: 9.4cqw;
  min-height: 0;
  padding: 0;
  translate: -50% -50%;
  border: 1.5px solid #2a1c05;
  border-radius: 50%;
  background: var(--lamp);
  color: #2a1c05;
  font: 700 6.4cqw/1 var(--font-sans);
  box-shadow: 0 0 8px 1px #ffc24d99;
  scroll-margin-block: 2px var(--clearance, 2px);
  transition: background 0.3s, box-shadow 0.3s, color 0.3s;
}

.buoy[data-standing="met"] {
  border-color: #8aa5b5;
  background: #27465c;
  color: #d5e2ea;
  box-shadow: none;
}

.buoy[data-standing^="too"] {
  border-color: #fff;
  border-radius: 22%;
  background: #c92f22;
  color: #fff;
  box-shadow: 0 0 10px 2px var(--alarm);
}

/* Pointing at a buoy shows the four squares that it counts. */
.buoy:is(:hover, :focus-visible)::after {
  content: "";
  position: absolute;
  inset: calc(50% - 100cqw / 6);
  border: 2px dashed #e08a00;
  border-radius: 6px;
  pointer-events: none;
}

.chart.in-pencil { background: #e2dcf0; outline: 2px dashed var(--graphite); outline-offset: -3px; }

.chart.troubled { box-shadow: 0 0 0 3px var(--alarm), 0 6px 18px #0007; }

.buoy.cited { outline: 3px solid #1e88d6; outline-offset: 1px; }
