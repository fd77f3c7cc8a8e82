.sending { width: 46rem; max-width: calc(100vw - 24px); padding: 0; overflow: hidden; }
form { display: flex; flex-direction: column; gap: 0; max-width: none; max-height: min(52rem, calc(100dvh - 48px)); margin: 0; }
h2, h3, p { margin: 0; }
h2 { padding: 16px 18px 8px; }
h3 { margin-top: 6px; font-size: 1rem; }

/* Only this part scrolls, so that the buttons are in view however many columns there are. */
.parts { display: grid; grid-template-columns: minmax(0, 1fr); grid-auto-rows: max-content; gap: 10px; padding: 0 18px 14px; overflow-y: auto; overflow-wrap: anywhere; }
textarea { min-height: 4rem; }

.choices { margin: 0; padding: 0; list-style: none; }
.choices li { display: flex; flex-wrap: wrap; gap: 2px 16px; align-items: center; margin: 0; padding: 6px 0; border-top: 1px solid var(--border); }
.choices strong { flex: 1 1 8rem; min-width: 0; font-weight: 600; }
.choices small { flex-basis: 100%; }
.options { display: flex; gap: 16px; white-space: nowrap; }
.options label:has(:disabled) { color: var(--muted-foreground); }

footer { flex-wrap: wrap; justify-content: end; align-items: center; margin: 0; padding: 12px 18px; border-top: 1px solid var(--border); }
footer p { flex: 1 1 16rem; }
