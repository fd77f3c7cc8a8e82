.paste { width: 44rem; max-width: calc(100vw - 24px); }
form { max-width: none; gap: 10px; }
h2, p { margin: 0; }
[role=status] { display: grid; max-height: 6rem; overflow-y: auto; }
.mark { display: flex; gap: 10px; align-items: center; }
.mark select { width: auto; }
footer { flex-wrap: wrap; }

textarea {
  width: 100%;
  height: 16rem;
  font: 0.85rem/1.4 ui-monospace, monospace;
  white-space: pre;
  field-sizing: fixed;
}
