.tag {
  display: inline-grid;
  flex: none;
  place-items: center;
  width: 2.4em;
  height: 2.4em;
  border-radius: 6px;
  background: var(--stop);
  color: var(--night);
  font-weight: 700;
}

.blame { display: inline-flex; align-items: center; gap: 0.35em; color: var(--blame); font-weight: 600; }
