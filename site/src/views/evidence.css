.evidence { color: var(--better); fill: currentColor; pointer-events: none; }
.picking { color: var(--late); }
.ring { fill: none; stroke: currentColor; stroke-width: 2.5; filter: drop-shadow(0 0 5px currentColor); }
text { fill: var(--night); font-size: 13px; font-weight: 700; }
.clear { fill: currentColor; font-size: 16px; dominant-baseline: central; }
.across { display: none; }

/* The scene is turned on a phone, so the words are turned back. */
@media (width < 640px) {
  .along { display: none; }
  .across { display: inline; }
  text, .clear { font-size: 21px; letter-spacing: -0.6px; }
  .clear { rotate: -90deg; transform-box: fill-box; transform-origin: center; }
}
