.controls {
  display: flex;
  align-items: center;
  gap: 8px;
  min-height: 58px;
  padding: 8px 18px;
  border-top: 1px solid var(--line);
}
.controls > * { flex: none; }
.play { width: 10.5rem; }
.controls > .latest { flex: 1; margin: 0 8px; line-height: 1.3; }
time { margin-right: 4px; color: var(--dim); }

@media (width < 640px) {
  .controls { flex-wrap: wrap; gap: 4px; padding: 8px 8px 0; }
  .controls > .play { flex: 1; width: auto; padding-inline: 4px; white-space: nowrap; }
  .controls > .latest { flex-basis: 100%; order: 1; min-height: 2.6em; margin: 0; font-size: 0.8rem; }
}
