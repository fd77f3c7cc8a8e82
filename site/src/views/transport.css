.transport { --gap: 4px; flex-wrap: nowrap; }
.play { width: 6.2rem; }
.clock { margin-inline-start: 6px; font-size: 0.85rem; font-variant-numeric: tabular-nums; white-space: nowrap; }
