.received {
  grid-column: 1 / -1;
  display: flex;
  flex-wrap: wrap;
  gap: 4px 24px;
  align-items: center;
  padding: 5px 14px;
  border: 1px solid var(--border);
  border-radius: 14px;
  background: var(--card);
  font-size: 0.86rem;
}

.about { flex: 1 1 20rem; min-width: 0; overflow-wrap: anywhere; }
.about p { margin: 0; }
.note { white-space: pre-wrap; }

/* This keeps one size, or the clips would shift under the pointer as they were swapped. */
.standing { display: flex; flex: 0 1 22.5rem; gap: 8px; align-items: center; justify-content: space-between; height: 2.2rem; line-height: 1.2; }
.standing button { flex: none; }
@media (width >= 780px) { .standing { justify-content: end; gap: 12px; } }
