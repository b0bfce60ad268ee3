.tag {
  display: inline-grid;
  flex: none;
  place-items: center;
  width: 2.4em;
  height: 2.4em;
  border-radius: 6px;
  background: var(--stop);
  color: var(--night);
  font-weight: 700;
}

.blame { display: inline-flex; align-items: center; gap: 0.35em; color: var(--blame); font-weight: 600; }

header { display: flex; align-items: center; gap: 12px; font-size: 1.25rem; }
h2 { margin: 0; font-size: 1.2rem; }
hgroup p { margin: 0; color: var(--dim); font-size: 0.8rem; overflow-wrap: anywhere; }
