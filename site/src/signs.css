/* They hang over the windshield, well above the fringe. */
.signs {
  position: absolute;
  inset: 28% 0 auto;
  display: grid;
  gap: 0.9em;
  justify-items: center;
  font-size: clamp(0.85rem, var(--width) / 46, 1.3rem);
  pointer-events: none;
}

/* Sound usually starts within the delay, and then nothing flickers. */
.signs > * { animation: appear 0.25s 0.15s backwards }

@keyframes appear { from { opacity: 0 } }

button { height: auto; pointer-events: auto }

/* An enamel plate, edged with the same tape that's on the bumper. */
.start {
  gap: 0.5em;
  padding: 0.5em 1.1em;
  color: var(--yellow);
  font: 700 1.6em/1.2 var(--font-heading);
  background: linear-gradient(#2c1c4d, var(--night)) padding-box, var(--tape) border-box;
  border: 0.25em solid transparent;
  border-radius: 2em;
  outline-offset: 0.3em;
  box-shadow: 0 0 0 0.1em #fff8e7, 0 0.2em 1.2em 0.5em #170d2bd0;
}

.start :global(svg) { width: 1.1em; height: 1.1em }

p {
  margin: 0;
  padding: 0.4em 1.1em;
  color: #fff8e7;
  font-weight: 600;
  background: #170d2bee;
  border-radius: 2em;
}
