.listening { display: grid; gap: 8px }
.listening p { margin: 0 }

.tally { color: var(--muted-foreground); font-size: 0.85rem; font-variant-numeric: tabular-nums }

.volume { display: flex; align-items: center; gap: 8px }
.volume input { flex: 1; min-width: 0 }
