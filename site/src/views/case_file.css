h3, p, ul, ol { margin: 0; padding: 0; list-style: none; }
section { display: grid; gap: 10px; }

.verdict {
  display: grid;
  gap: 6px;
  padding: 14px;
  border: 1px solid color-mix(in srgb, var(--blame) 45%, var(--panel));
  border-radius: 10px;
  background: color-mix(in srgb, var(--blame) 9%, var(--panel));
}
.verdict h3 { font-size: 1.15rem; }

.bare { padding: 12px; border: 1px dashed var(--steel); border-radius: 8px; color: var(--dim); }
.waiting { display: flex; flex-wrap: wrap; align-items: start; gap: 16px; padding: 4px; }
.waiting li { display: grid; justify-items: center; gap: 7px; margin: 0; }
.better small { color: var(--better); font-weight: 600; }
.better :global(.tag) { outline: 2px solid var(--better); outline-offset: 2px; }

.later { display: grid; gap: 12px; }
.later li { display: grid; grid-template-columns: auto 1fr auto; align-items: start; gap: 2px 12px; margin: 0; }
.later :global(.tag) { grid-row: span 2; }
.later small { font-size: 0.76rem; }
.later p { grid-column: span 2; color: var(--dim); font-size: 0.8rem; }
