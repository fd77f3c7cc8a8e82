.changes { --gap: 8px; }
header { display: flex; gap: 8px; align-items: center; justify-content: space-between; }
h3 { margin: 0; font-size: 1.05rem; }
.cause { font-size: 0.84rem; }
.changed { font-weight: 650; color: var(--primary-text); }

.shifts { display: grid; gap: 5px; margin: 0; padding: 0; list-style: none; }
.shifts li { margin: 0; }

.shifts button {
  display: grid;
  grid-template-columns: 4.6rem 1fr;
  gap: 6px;
  align-items: baseline;
  width: 100%;
  padding: 5px 8px;
  border: 1px solid var(--border);
  border-radius: 8px;
  font-size: 0.82rem;
  line-height: 1.3;
  text-align: start;
}

.shifts button:hover { background: var(--muted); }
.shifts button[aria-pressed=true] { border-color: var(--primary); box-shadow: 0 0 0 1px var(--primary); }
