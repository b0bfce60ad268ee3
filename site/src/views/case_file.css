header { display: flex; align-items: center; gap: 12px; font-size: 1.25rem; }
h2, h3, p, ul, ol { margin: 0; padding: 0; list-style: none; }
h2 { font-size: 1.2rem; }
hgroup p { color: var(--dim); font-size: 0.8rem; }
section { display: grid; gap: 10px; }

.verdict {
  display: grid;
  gap: 6px;
  padding: 14px;
  border: 1px solid color-mix(in srgb, var(--blame) 45%, var(--panel));
  border-radius: 10px;
  background: color-mix(in srgb, var(--blame) 9%, var(--panel));
}
.verdict h3 { font-size: 1.15rem; }

.bare { padding: 12px; border: 1px dashed var(--steel); border-radius: 8px; color: var(--dim); }
.waiting { display: flex; flex-wrap: wrap; align-items: start; gap: 16px; padding: 4px; }
.waiting li { display: grid; justify-items: center; gap: 7px; margin: 0; }
.better small { color: var(--better); font-weight: 600; }
.better :global(.tag) { outline: 2px solid var(--better); outline-offset: 2px; }

.beats li { margin: 0; }
.beats button {
  display: flex;
  align-items: center;
  gap: 10px;
  width: 100%;
  padding: 9px 10px;
  border-left: 3px solid var(--line);
  border-radius: 0 6px 6px 0;
}
.beats button:hover { background: var(--raised); }
.beats button[aria-pressed="true"] { border-color: var(--ink); background: var(--raised); }
.beats :global(svg) { flex: none; margin-left: auto; color: var(--dim); }
time { color: var(--dim); }
