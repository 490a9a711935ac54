.square {
  position: relative;
  display: block;
  min-width: 0;
  min-height: 0;
  padding: 0;
  border-radius: 0;
  scroll-margin-block: 2px var(--clearance, 2px);
  touch-action: manipulation;
}

.square[data-look="water"], .square.finished { cursor: default; }
.square.finished::after { display: none; }
.square:focus-visible { outline: 3px solid #ff8f1f; outline-offset: -3px; }

.square.in-reach::after,
.square:is([data-look="fog"], [data-look="boat"]):hover::after {
  content: "";
  position: absolute;
  inset: 9%;
  border: 2px dotted #1c5f8c;
  border-radius: 50%;
}

.square:is([data-look="fog"], [data-look="boat"]):hover::after { border-style: solid; }

/* A hint rings the squares to mark, and tints those that its argument rests on. */
.square.target {
  box-shadow: inset 0 0 0 3px #f28a00;
  background: #ffc45366;
  animation: beckon 0.5s ease-in-out 4 alternate;
}

.square.ground { box-shadow: inset 0 0 0 2px #1e88d6; background: #5db8ff44; }

@keyframes beckon { to { background: #ffc45318; } }
