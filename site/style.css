@import "stet/look";

@palette { color: #4f5bd5 }

:root {
  --stage: #111629;
  --stage-muted: #98a2c0;
}

/* The dots' colors, which are chosen for the dark stage. */
.ink-0 { --ink: #b4bfdf; }
.ink-1 { --ink: #4fd1b5; }
.ink-2 { --ink: #ffb547; }
.ink-3 { --ink: #ff7a85; }
.ink-4 { --ink: #56b4ff; }
.ink-5 { --ink: #b794ff; }
.ink-6 { --ink: #c5e063; }
.ink-7 { --ink: #ff9ee0; }
.ink-8 { --ink: #d9ad8a; }

html, body { background: light-dark(#f2f3f8, #090b14); }

/* state/screen.stet works out the stage's size from these widths. */
.page {
  display: grid;
  grid-template-columns: minmax(0, 1fr) 348px;
  gap: 12px;
  max-width: 1680px;
  margin-inline: auto;
  padding: 10px 16px 40px;
}

.masthead, .timeline, .rows { grid-column: 1 / -1; }

.masthead { display: flex; flex-wrap: wrap; gap: 8px; align-items: center; justify-content: space-between; }
.masthead hgroup { flex: 1 1 20rem; min-width: 0; margin: 0; overflow-wrap: anywhere; }
.masthead .alert { flex-basis: 100%; margin: 0; }
.masthead .story-item span { flex: 1; max-width: 16rem; white-space: normal; overflow-wrap: anywhere; }
.masthead button:not(.ghost) { border: 1px solid var(--border); background: var(--card); }
.masthead p { margin: 0; font-size: 0.78rem; color: var(--muted-foreground); }
.masthead h1 { margin: 0; font-size: 1.45rem; line-height: 1.15; }

@media (width < 1000px) {
  .page { grid-template-columns: minmax(0, 1fr); }
}

.timeline { padding: 10px 12px 4px; border: 1px solid var(--border); border-radius: 14px; background: var(--card); }
.timeline > header { display: flex; flex-wrap: wrap; gap: 8px; justify-content: space-between; }
.toolbar { --gap: 4px; }

/* Each kind of clip has a color. */
.kind-blanks, .kind-matching { --tint: light-dark(#c8452f, #ff8f78); }
.kind-duplicates { --tint: light-dark(#a86a00, #f0b552); }
.kind-group { --tint: light-dark(#0b7f74, #4fd1b5); }
.kind-average { --tint: light-dark(#4f5bd5, #9aa5ff); }

/* The stage sets the height of its row, and the panel scrolls inside that. */
.side-panel {
  display: flex;
  flex-direction: column;
  overflow: hidden;
  border: 1px solid var(--border);
  border-radius: 14px;
  background: var(--card);
  contain: size;
}

.side-panel [role=tablist] { flex: none; margin: 0; padding: 4px 14px 0; }
.side-panel [role=tabpanel] { flex: 1; overflow-y: auto; margin: 0; padding: 14px; font-size: 0.9rem; }
.side-panel p { margin: 0; }

.figures table { font-size: 0.86rem; }
.figures :is(th, td) { height: auto; padding: 5px 6px; }

/* A name gives way to the figures, which are never broken. */
.figures td:first-child, .figures td:first-child button { height: auto; white-space: normal; overflow-wrap: anywhere; text-align: start; }

/* Each name has a line of its own, above its figures. */
.crowded table { display: grid; grid-template-columns: repeat(3, auto); }
.crowded :is(thead, tbody, tr) { display: grid; grid-column: 1 / -1; grid-template-columns: subgrid; }
.crowded tr > :first-child { grid-column: 1 / -1; padding-bottom: 0; border-bottom: 0; box-shadow: none; }

/* The rows that will be sent share the dialog's width, and a very long cell shows just its start. */
.preview table { width: 100%; table-layout: fixed; font-size: 0.8rem; }
.preview :is(th, td) { height: auto; padding: 5px 3px; white-space: normal; overflow-wrap: anywhere; }
.preview td > * { display: -webkit-box; -webkit-box-orient: vertical; -webkit-line-clamp: 8; overflow: hidden; }

@media (width < 1000px) {
  .side-panel { order: 1; contain: none; }
}

.rows { order: 2; display: grid; grid-template-columns: minmax(0, 1fr); gap: 10px; padding: 14px; border: 1px solid var(--border); border-radius: 14px; background: var(--card); }
.rows h2 { margin: 0; font-size: 1.05rem; }
.rows table { font-size: 0.86rem; }
.rows td { height: auto; padding-block: 5px; }

:is(.side-panel, .rows) :is(tr, th, td) { --row-background: var(--card); }
:is(.side-panel, .rows) th { background: var(--card); }
