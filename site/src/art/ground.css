/* The horizon is at 540 of 880. */
.ground, .grit {
  position: absolute;
  inset: 0;
  transform-origin: 50% 61.364%;
  will-change: transform;
}

.grit { animation: recede 0.55s linear infinite paused }

@media (prefers-reduced-motion: no-preference) {
  .grit.driving { animation-play-state: running }
}

@keyframes recede { to { transform: scale(0.75) } }
