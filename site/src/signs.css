/* They hang over the windshield, well above the fringe. */
.signs {
  position: absolute;
  inset: 28% 0 auto;
  display: grid;
  grid-template-rows: 4.4em;
  gap: 0.9em;
  place-items: start center;
  font-size: clamp(0.85rem, var(--width) / 46, 1.3rem);
  pointer-events: none;
}

/* Sound usually starts within the delay, and then nothing flickers. */
.signs > * { animation: appear 0.25s 0.15s backwards }

@keyframes appear { from { opacity: 0 } }

button { height: auto; pointer-events: auto }

/* An enamel plate, edged with the same tape that's on the bumper. */
.start {
  gap: 0.5em;
  padding: 0.5em 1.1em;
  color: var(--yellow);
  font: 700 1.6em/1.2 var(--font-heading);
  background: linear-gradient(#2c1c4d, var(--night)) padding-box, var(--tape) border-box;
  border: 0.25em solid transparent;
  border-radius: 2em;
  outline-offset: 0.3em;
  box-shadow: 0 0 0 0.1em #fff8e7, 0 0.2em 1.2em 0.5em #170d2bd0;
}

.start :global(svg) { width: 1.1em; height: 1.1em }

/* It hangs above the rows, which leaves the first to its button. */
.failed { position: absolute; bottom: calc(100% + 0.7em) }

/* It keeps its row, so that it can't move out from under a click when the sign above goes. */
.do-without { grid-row: 2 }

.do-without, .retry {
  min-height: 44px;
  padding: 0.4em 1.1em;
  color: var(--night);
  font-size: 1.1em;
  font-weight: 600;
  background: #fff8e7;
  border: 0;
  border-radius: 2em;
  outline-offset: 0.3em;
  box-shadow: 0 0.2em 1.2em 0.4em #170d2bd0;
}

/* This one stays while the truck is played, so it keeps out of the way. */
.signs:has(.silent) { top: 1%; grid-template-rows: auto; gap: 0.4em }

.signs p {
  max-width: 94cqw;
  margin: 0;
  padding: 0.4em 1.1em;
  color: #fff8e7;
  font-weight: 600;
  text-align: center;
  text-wrap: balance;
  background: #170d2bee;
  border-radius: 2em;
}

.hint {
  position: absolute;
  bottom: 1.5cqh;
  left: 50%;
  width: max-content;
  max-width: 96cqw;
  margin: 0;
  padding: 0.4em 1.1em;
  translate: -50%;
  color: var(--night);
  font-size: clamp(0.72rem, 2cqw, 1rem);
  font-weight: 600;
  background: var(--yellow);
  border-radius: 2em;
  pointer-events: none;
}

/* On a small picture it has to fit the strip of road that stage.css adds for it. */
@container (max-width: 560px) or (max-height: 520px) {
  .hint {
    bottom: 4px;
    padding-block: 0.3em;
    font-size: 0.72rem;
    line-height: 1.15;
    text-align: center;
    text-wrap: balance;
  }
}
