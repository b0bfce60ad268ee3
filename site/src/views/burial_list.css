ul { margin: 6px -8px 0; padding: 0; list-style: none; }
li { margin: 0; transition: opacity 0.25s; }
button { display: flex; align-items: center; gap: 12px; width: 100%; padding: 7px 8px; border-radius: 8px; }
button:hover { background: var(--raised); }
.what { display: grid; flex: 1; }
small { color: var(--dim); font-size: 0.76rem; }

.upcoming:not(:hover, :focus-within) { opacity: 0.45; }
.buried :global(.tag) { outline: 2px solid var(--alarm); outline-offset: 1px; }
.freed :global(.tag) { border: 1px solid var(--stop); background: none; color: var(--stop); }
