.decorate { display: grid; grid-template-columns: minmax(0, 1fr); gap: 10px; font-size: 0.9rem }

.raags { container-type: inline-size; display: flex; align-items: center; gap: 8px }
.raags .segmented { flex: 1; width: auto }
.raags button { flex: auto; padding-inline: 0; font-size: 0.78rem }

/* In the narrowest panels, the names need the whole row. */
@container (max-width: 300px) {
  .raags span { display: none }
}

.shapes { display: grid; grid-template-columns: repeat(5, 1fr); gap: 5px }
.shapes button { flex-direction: column; gap: 0; height: auto; padding: 3px 0; font-size: 0.75rem }
.shapes :global(svg) { width: 22px; height: 32px }

.shifts { display: flex; align-items: center; gap: 6px }
.shifts span { flex: 1 }

.patterns { display: grid; grid-template-columns: 1fr 1fr; gap: 6px }
.patterns button { flex-direction: column; gap: 0; height: auto; padding: 4px 0; line-height: 1.25 }
.patterns small { font-size: 0.75rem; font-weight: 400 }

.shapes [aria-pressed="true"], .patterns [aria-pressed="true"] {
  color: var(--foreground);
  background: var(--accent);
  box-shadow: inset 0 0 0 2px var(--yellow);
}

.sliders { display: grid; grid-template-columns: 2.8em 1fr 4.2em; gap: 2px 8px; align-items: center }
.sliders input { min-width: 0 }
.reading { text-align: right; font-variant-numeric: tabular-nums }

.in-hand { display: grid; grid-template-columns: minmax(0, 1fr) 5.4rem; gap: 2px 12px }
.in-hand .sliders { grid-template-columns: 2.8em 1fr 3.2em }
.in-hand strong { grid-column: 1 / -1; font-size: 0.95rem; text-align: left; white-space: nowrap }
.size { grid-column: span 2 }

.hear { flex-direction: column; gap: 0; height: auto; padding: 0 0 4px }
.hear > :global(svg) { width: 68px; height: 53px; overflow: visible }
.hear span { display: flex; align-items: center; gap: 5px }

@media (hover: none) {
  .decorate :global(kbd) { display: none }
}

.tones { grid-column: 1 / -1; margin: 0; color: var(--muted-foreground); font-size: 0.8rem }
.at-hook { display: grid; gap: 4px; padding-block: 6px 10px; border-block: 1px solid var(--border) }
.at-hook .row { flex-wrap: nowrap; margin-top: 2px; white-space: nowrap }
.on-hook { display: flex; align-items: center; justify-content: space-between; gap: 8px }
.on-hook p { margin: 0; font-size: 0.8rem; line-height: 1.1 }
.hang { flex: 1; padding-inline: 0 }
.tools { display: flex; align-items: center; gap: 2px }
.share { margin-left: auto }
