.stage {
  display: flex;
  flex-direction: column;
  overflow: hidden;
  border-radius: 14px;
  background: var(--stage);
  color: #eef1fa;
}

header {
  display: flex;
  flex-wrap: wrap;
  gap: 8px 24px;
  align-items: start;
  justify-content: space-between;
  padding: 14px 18px 0;
}

.caption { flex: 1 1 18rem; min-height: 4.1rem; margin: 0; }
.caption h2 { margin: 0; font-size: 1.2rem; color: inherit; }
.caption p { margin: 0; line-height: 1.3; color: #b6bfd8; font-variant-numeric: tabular-nums; }

.counts { display: flex; margin: 0; }
.counts div { position: relative; display: flex; flex-direction: column-reverse; width: 5.1rem; text-align: center; }
.counts dd { margin: 0; font-size: 1.3rem; font-weight: 650; font-variant-numeric: tabular-nums; }
.counts dt { font-size: 0.75rem; font-weight: 400; color: var(--stage-muted); }
.counts div + div::before { content: "+"; position: absolute; top: 0.25rem; left: -0.3rem; color: var(--stage-muted); }
.counts div:last-child::before { content: "="; }

footer {
  display: flex;
  flex-wrap: wrap;
  gap: 2px 20px;
  justify-content: space-between;
  min-height: 1.9rem;
  padding: 0 18px 10px;
  font-size: 0.8rem;
}

.lit-note { display: flex; gap: 10px; margin: 0; }
.lit-note button { height: auto; min-height: 0; font-size: inherit; }
.legend { display: flex; flex-wrap: wrap; gap: 2px 14px; margin: 0; padding: 0; list-style: none; }

.legend li { margin: 0; }

.swatch::before {
  content: "";
  display: inline-block;
  width: 9px;
  height: 9px;
  margin-inline-end: 5px;
  border-radius: 50%;
  background: var(--ink);
}

/* The caption keeps one height, or the scrubber would shift under a finger as the words changed. */
@media (width < 700px) {
  header { gap: 0; padding: 10px 12px 0; }
  .caption { min-height: 4.7rem; font-size: 0.85rem; }
  .caption h2 { font-size: 0.95rem; }
  .caption p { font-size: inherit; }
  .counts { width: 100%; }
  .counts div { flex: 1; }
  .counts dd { font-size: 1.1rem; }
  footer { padding-inline: 12px; }
}
