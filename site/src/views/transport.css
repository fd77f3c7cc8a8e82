.transport { --gap: 4px; flex-wrap: nowrap; }
.play { width: 6.2rem; }
.clock { margin-inline-start: 6px; font-size: 0.85rem; font-variant-numeric: tabular-nums; white-space: nowrap; }

/* The slider overhangs by half its thumb, so that the thumb's middle lines up with the clips. */
.scrubber {
  display: block;
  width: calc(100% + 16px);
  max-width: none;
  height: 28px;
  min-height: 0;
  margin: 0 -8px;
  padding: 0;
  background: none;
  cursor: ew-resize;
  appearance: none;
}

.scrubber::-webkit-slider-runnable-track { height: 6px; border-radius: 3px; background: var(--border); }
.scrubber::-moz-range-track { height: 6px; border-radius: 3px; background: var(--border); }

.scrubber::-webkit-slider-thumb {
  width: 16px;
  height: 16px;
  margin-top: -5px;
  border: 0;
  border-radius: 50%;
  background: var(--foreground);
  appearance: none;
}

.scrubber::-moz-range-thumb { width: 16px; height: 16px; border: 0; border-radius: 50%; background: var(--foreground); }
