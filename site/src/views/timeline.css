.timeline { padding: 0 18px 8px; }
.track { position: relative; height: 78px; border-bottom: 1px solid var(--steel); background: #0c121b; }
.track:has(:focus-visible) { outline: 2px solid var(--ring); outline-offset: 2px; }
.eyebrow { position: absolute; top: 6px; left: 10px; text-shadow: 0 0 3px var(--night), 0 0 3px var(--night); }

svg { position: absolute; bottom: 0; width: 100%; height: calc(100% - 6px); }
rect { fill: color-mix(in srgb, var(--blame) 72%, var(--night)); shape-rendering: crispEdges; }

.future { position: absolute; inset: 0; background: #0c121ba8; box-shadow: -2px 0 var(--ink); }
.future::after {
  content: "";
  position: absolute;
  bottom: -7px;
  left: -8px;
  width: 14px;
  height: 14px;
  border-radius: 50%;
  background: var(--ink);
}

/* The browser's slider lies unseen over the chart. Its thumb is thin, so that the two line up. */
input { position: absolute; inset: 0; width: 100%; height: calc(100% + 20px); margin: 0; padding: 0; }
input { appearance: none; opacity: 0; cursor: ew-resize; }
input::-webkit-slider-thumb { appearance: none; width: 2px; height: 98px; }
input::-moz-range-thumb { width: 2px; height: 98px; border: 0; }

.ticks { position: relative; height: 24px; color: var(--dim); font-size: 0.75rem; pointer-events: none; }
.ticks span { position: absolute; top: 7px; translate: -50%; }
.ticks span:first-child { translate: 0; }
.ticks span:last-child { translate: -100%; }

.pins { position: relative; height: 28px; }
.pins button {
  position: absolute;
  left: clamp(12px, var(--at), 100% - 12px);
  padding: 2px 6px;
  border-radius: 5px;
  background: var(--stop);
  color: var(--night);
  font-size: 0.75rem;
  font-weight: 700;
  white-space: nowrap;
  translate: -50%;
}
.pins button::after {
  content: "";
  position: absolute;
  top: 100%;
  left: calc(50% - 5px);
  border: 5px solid transparent;
  border-top-color: var(--stop);
}

@media (width < 640px) {
  .track { height: 48px; }
  .pins button { left: var(--at); padding-inline: 3px; }
  .others, .ticks span:nth-child(even):not(:last-child) { display: none; }
}
