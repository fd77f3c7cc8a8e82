.result { --gap: 10px; }
.result > p { font-size: 0.84rem; }
.result > button { align-self: start; justify-self: start; }

.funnel { display: grid; grid-template-columns: minmax(0, 1fr); gap: 2px; margin: 0; padding: 0; list-style: none; font-size: 0.8rem; }

.funnel li {
  display: flex;
  gap: 8px;
  justify-content: space-between;
  margin: 0;
  padding: 2px 6px;
  border-radius: 4px;
  background: linear-gradient(to right, color-mix(in oklab, var(--tint) 20%, transparent) max(var(--share), 3px), transparent 0);
}

.funnel span { overflow: hidden; text-overflow: ellipsis; white-space: nowrap; }
.funnel strong { font-weight: 600; white-space: nowrap; }
