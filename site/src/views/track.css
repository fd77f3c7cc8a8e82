.track { overflow-x: auto; margin-inline: -12px; padding: 0 21px; }
.reel { position: relative; padding-bottom: 20px; }

.reel :global(.clips) { flex-wrap: nowrap; gap: 0; margin: 0; padding: 0; }
.reel :global(.clips > li) { position: relative; flex: none; gap: 0; margin: 0; padding: 0; border: 0; background: none; }
.reel :global(.clips > li > button) { position: absolute; z-index: 1; inset: 24px auto auto 8px; width: 10px; min-width: 0; height: 15px; min-height: 0; padding: 0; }

.clip {
  position: relative;
  height: 66px;
  overflow: hidden;
  border: 2px solid var(--card);
  border-radius: 10px;
  background: color-mix(in oklab, var(--tint) 13%, var(--card));
}

.clip.current::after { content: ""; position: absolute; inset: 0; border: 2px solid var(--tint); border-radius: 8px; pointer-events: none; }
.played { position: absolute; height: 100%; background: color-mix(in oklab, var(--tint) 16%, transparent); }

.face { position: relative; display: grid; height: 100%; align-content: center; padding: 0 14px 0 24px; line-height: 1.25; cursor: pointer; outline-offset: -4px; }
.face > * { overflow: hidden; text-overflow: ellipsis; white-space: nowrap; }
.face strong { font-size: 0.9rem; }
.face strong :global(svg) { margin-inline-end: 5px; color: var(--tint); }
.face span { font-size: 0.82rem; }
.face small { font-size: 0.72rem; color: var(--muted-foreground); }

.edge { position: absolute; inset: 0 0 0 auto; width: 14px; cursor: col-resize; outline-offset: -3px; }
.edge::after { content: ""; position: absolute; inset: 20px 6px 20px 5px; border-radius: 2px; background: var(--tint); opacity: 0.5; }
.edge:hover::after { opacity: 1; }

.needle { position: absolute; z-index: 2; top: 14px; bottom: 20px; width: 2px; margin-left: -1px; background: var(--foreground); pointer-events: none; }

.swap {
  position: absolute;
  z-index: 3;
  bottom: 4px;
  left: var(--along);
  gap: 4px;
  min-height: 24px;
  height: 24px;
  padding: 0 8px;
  border: 1px solid var(--input);
  border-radius: 12px;
  background: var(--card);
  font-size: 0.72rem;
  translate: -50% 0;
}

.swap:hover { border-color: var(--primary); color: var(--primary-text); }

.listed .reel { padding-bottom: 0; }
.listed .swap { top: calc(16px + var(--index) * 66px); right: 10px; bottom: auto; left: auto; translate: none; }
