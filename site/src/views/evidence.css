.evidence { color: var(--better); fill: currentColor; pointer-events: none; }
.picking { color: var(--late); }
.ring { fill: none; stroke: currentColor; stroke-width: 2.5; filter: drop-shadow(0 0 5px currentColor); }
text { fill: var(--night); font-size: 13px; font-weight: 700; }
.clear { fill: currentColor; font-size: 16px; }
