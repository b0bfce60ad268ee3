.figures { display: grid; grid-template-columns: repeat(5, auto); gap: 0; margin: 0; }
.figures > div { display: grid; align-content: space-between; padding: 12px 18px 8px; }
.harm, .cost { border-left: 1px solid var(--line); }
.harm { --blame: var(--alarm); }
.cost { --blame: var(--hazard); }

dd { margin: 0; font-size: 2.2rem; font-weight: 700; line-height: 1.2; }
.count { color: var(--blame); transform-origin: left; }
.zero { color: var(--dim); }

@media (prefers-reduced-motion: no-preference) {
  .count { animation: bump 0.35s ease-out; }
}

@keyframes bump { from { transform: translateY(6px); color: white; } }

@media (width < 640px) {
  .figures > div { padding: 8px 6px 4px; }
  dt.eyebrow { font-size: 0.68rem; letter-spacing: 0; line-height: 1.2; text-transform: none; }
  dd { font-size: 1.5rem; }
}
