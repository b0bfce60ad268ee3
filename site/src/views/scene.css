.scene { --unit: calc(100cqw / 1120); position: relative; container-type: inline-size; background: #0c121b; }
svg { display: block; width: 100%; user-select: none; }

.pallet { cursor: pointer; transition: opacity 0.25s; }
.faded { opacity: 0.16; }
.pallet:focus:not(:focus-visible) { outline: none; }
.pointer { fill: white; stroke: var(--night); stroke-width: 2; }
.pallet:hover .load { stroke: white; }

.load {
  fill: color-mix(in srgb, var(--stop) 22%, var(--night));
  stroke: var(--stop);
  stroke-width: 2;
  transition: fill 0.25s;
}
.boards { stroke: var(--night); stroke-width: 1.5; opacity: 0.16; }
text { fill: var(--stop); font-size: 29px; font-weight: 700; }
tspan { font-size: 18px; font-weight: 500; }

.unpicked .load { fill: transparent; stroke-dasharray: 7 6; stroke-opacity: 0.55; }
.unpicked text { opacity: 0.75; }

.buried .load, .blocking .load { fill: var(--stop); }
.buried text, .blocking text { fill: var(--night); }
.blocking .load { filter: drop-shadow(0 0 5px var(--stop)); }
.buried .load { stroke: var(--night); }
.alarm { fill: none; stroke: var(--alarm); stroke-width: 4; filter: drop-shadow(0 0 7px red); }
.barrier { stroke: var(--hazard); stroke-width: 10; }
.stripes { stroke: var(--night); stroke-width: 10; stroke-dasharray: 6.44; stroke-dashoffset: 6.44; }

.forks { stroke: #aab6c8; stroke-width: 5; stroke-linecap: round; }
.wheels { stroke: var(--steel); stroke-width: 7; stroke-linecap: round; }
.truck { fill: #e9a91c; }
.cage { fill: var(--raised); stroke: var(--night); stroke-width: 3; }
.helmet { fill: var(--ink); }

/* On a phone the scene is turned so that the nose is at the top, and the numbers are turned back. */
@media (width < 640px) {
  .scene { --unit: calc(245px / 440); height: calc(1120 * var(--unit)); }
  .scene { border-inline: max(0px, 50vw - 200px) solid transparent; }
  svg { position: absolute; top: 50%; left: calc(220 * var(--unit)); width: calc(1120 * var(--unit)); }
  svg { max-width: none; translate: -50% -50%; rotate: 90deg; }
  text { rotate: -90deg; }
  .in-bay text { font-size: 33px; translate: 1px 2px; }
  .in-bay tspan { font-size: 31px; }
}
