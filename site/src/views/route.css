.route { display: grid; grid-template-columns: repeat(6, 1fr); gap: 8px; padding: 10px 18px 14px; }
header { display: flex; flex-wrap: wrap; grid-column: 1 / -1; align-items: baseline; gap: 2px 14px; }
p { margin: 0; font-size: 0.82rem; overflow-wrap: anywhere; }

button {
  display: grid;
  grid-template-columns: auto 1fr;
  align-items: center;
  gap: 0 7px;
  padding: 7px;
  border: 1px solid transparent;
  border-radius: 8px;
  background: var(--raised);
  overflow-wrap: anywhere;
}
button:hover { border-color: var(--steel); }
button[aria-pressed="true"] { border-color: var(--stop); }

b {
  display: grid;
  grid-row: span 2;
  place-items: center;
  width: 28px;
  height: 28px;
  border-radius: 50%;
  background: var(--stop);
  color: var(--night);
}
small { color: var(--dim); font-size: 0.76rem; }
.costly { color: var(--hazard); }

@media (width >= 1260px) {
  .route:has(button:nth-of-type(7)) { grid-template-columns: repeat(3, 1fr); }
}

@media (width < 1260px) {
  .route { grid-template-columns: repeat(3, 1fr); }
}

@media (width < 640px) {
  .route { grid-template-columns: repeat(2, 1fr); padding-inline: 10px; }
}
