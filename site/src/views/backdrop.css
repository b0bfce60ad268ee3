.slab { fill: #151e2c; }
.racks { fill: #101722; }
.wall { fill: none; stroke: #33425a; stroke-width: 4; }
.aisle { fill: none; stroke: var(--hazard); stroke-width: 2; stroke-dasharray: 14 14; opacity: 0.2; }
.bay { fill: none; stroke: #2f3d53; stroke-dasharray: 4 4; }

.caption { fill: var(--dim); font-size: 13.5px; }
.headcount { fill: var(--ink); font-size: 22px; font-weight: 700; }
.aboard { fill: var(--ink); font-size: 14px; font-weight: 600; }

.deck { fill: #151d2a; }
.sides { fill: none; stroke: #7c8da8; stroke-width: 4; stroke-linejoin: round; }
.dock-plate, .hitch { fill: var(--line); }
.tires { fill: none; stroke: var(--line); stroke-width: 9; stroke-linecap: round; }
.cab { fill: #222f44; stroke: var(--steel); stroke-width: 2; }
.windshield { fill: #0b1019; }
.trim { fill: none; stroke: var(--steel); stroke-width: 3; stroke-linecap: round; }

.key-buried { fill: none; stroke: var(--alarm); stroke-width: 2.5; }
.key-blocking { stroke: var(--hazard); stroke-width: 8; stroke-dasharray: 3; }
