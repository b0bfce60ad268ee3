ol { margin: 10px 0 0; padding: 0; list-style: none; }
li { margin: 0; }
button {
  display: flex;
  align-items: center;
  gap: 10px;
  width: 100%;
  padding: 9px 10px;
  border-left: 3px solid var(--line);
  border-radius: 0 6px 6px 0;
}
button:hover { background: var(--raised); }
button[aria-pressed="true"] { border-color: var(--ink); background: var(--raised); }
.beats :global(svg) { flex: none; margin-left: auto; color: var(--dim); }
time { color: var(--dim); }
