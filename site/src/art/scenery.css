.grit { stroke: #ffb98a; stroke-width: 2; stroke-linecap: round; opacity: 0.22 }

/* Both of the grit's patterns repeat after 240. */
.driving .grit { animation: recede 1.1s linear infinite }

@keyframes recede { to { stroke-dashoffset: -240 } }

@media (prefers-reduced-motion: reduce) {
  .driving .grit { animation: none }
}
