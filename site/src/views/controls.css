.controls {
  display: flex;
  align-items: center;
  gap: 8px;
  min-height: 58px;
  padding: 8px 18px;
  border-top: 1px solid var(--line);
}
.controls > * { flex: none; }
.play { width: 10.5rem; }
.controls > .latest { flex: 1; margin: 0 8px; line-height: 1.3; }
time { margin-right: 4px; color: var(--dim); }
