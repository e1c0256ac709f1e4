.listening { display: grid; gap: 8px; margin-top: auto }
.listening p { margin: 0 }

@media (max-height: 920px) and (orientation: landscape) {
  .listening { gap: 2px }
}

.tally { color: var(--muted-foreground); font-size: 0.85rem; font-variant-numeric: tabular-nums }

.volume { display: flex; align-items: center; gap: 8px }
.volume input { flex: 1; min-width: 0 }

.ribbon { width: 100%; background: #0d0719; border-radius: var(--radius); will-change: transform }
.ribbon text { fill: var(--muted-foreground); font-size: 9px }
.gutter { fill: #0d0719 }
.swish { stroke: #cfd6e6; stroke-width: 1.4; opacity: 0.8 }

.latest { display: flex; align-items: center; gap: 8px; height: 42px }
.latest p, .against { color: var(--muted-foreground); font-size: 0.85rem; line-height: 1.3 }

.struck { display: flex; flex: 1; align-items: center; gap: 8px }
.struck:last-child { flex-direction: row-reverse; text-align: right }
.struck span { display: grid; line-height: 1.2 }
.ribbon .blank { font-size: 11.5px; text-anchor: middle }
