.story { --gap: 10px; }
form { display: flex; flex-direction: row; gap: 6px; align-items: center; margin: 0; }
form input { flex: 1; width: 100%; min-width: 0; }
form button { flex: none; }
h3 { margin: 0; font-size: 1.05rem; }
.now, .earlier { font-size: 0.84rem; }
.earlier { padding: 6px 8px; border-radius: 8px; background: var(--muted); }

dl { display: flex; flex-wrap: wrap; gap: 4px 16px; margin: 0; }
dt { font-size: 0.72rem; font-weight: 400; color: var(--muted-foreground); }
dd { margin: 0; overflow-wrap: anywhere; }

.legs { margin: 0; padding: 0; list-style: none; }
.legs li { margin: 0; border-inline-start: 3px solid var(--tint); }
.legs button { display: grid; gap: 0; justify-content: start; width: 100%; padding: 4px 10px; border-radius: 0 6px 6px 0; line-height: 1.25; text-align: start; }
.legs button:is(:hover, [aria-current=true]) { background: color-mix(in oklab, var(--tint) 12%, transparent); }
.legs small, .uneventful span { color: var(--muted-foreground); }
