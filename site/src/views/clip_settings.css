.settings { --gap: 14px; }
.settings > button { align-self: start; justify-self: start; }
h3 { display: flex; gap: 8px; align-items: center; margin: 0 0 4px; font-size: 1.05rem; }
h3 :global(svg) { color: var(--tint); }
p { margin: 0; font-size: 0.86rem; }
.field { display: grid; gap: 4px; }
.pair { display: grid; grid-template-columns: 1fr 1fr; gap: 8px; }
.pair > *, label > select, label > input { width: 100%; min-width: 0; }
