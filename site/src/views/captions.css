/* --x and --y are in the drawing's units, and scene.css says how large one of those is. */
.captions { color: var(--dim); font-size: calc(13.5 * var(--unit)); line-height: 1.2; pointer-events: none; }
p, ul { position: absolute; top: calc(var(--y) * var(--unit)); left: calc(var(--x) * var(--unit)); }
p, ul, li { margin: 0; padding: 0; }

.dock { --x: 16; --y: 313; }
.picking { --x: 16; --y: 383; }
.nose { --x: 142; --y: 11; }
.doors { --x: 958; --y: 11; }
.aboard { --x: 142; --y: 11; }
.legend { --x: 142; --y: 213; }

.headcount { display: block; color: var(--ink); font-size: 1.6em; }
.aboard, .legend { width: calc(852 * var(--unit)); }
.aboard { color: var(--ink); font-size: 1.04em; font-weight: 600; text-align: center; }
.aboard span { display: inline-block; }

.legend { display: flex; gap: 1.6em; }
li { display: flex; gap: 0.5em; }
li:last-child { margin-left: auto; }
li::before { flex: none; box-sizing: border-box; height: 1.15em; }
.key-buried::before { content: ""; width: 1.15em; border: 0.18em solid var(--alarm); border-radius: 0.3em; }
.key-blocking::before {
  content: "";
  width: 0.6em;
  background: repeating-linear-gradient(var(--hazard) 0 20%, transparent 20% 40%);
}

@media (width < 640px) {
  .captions { font-size: 0.78rem; }
  .picking { --x: 8; --y: 6; width: min-content; }
  .dock { --x: 104; --y: 6; width: 3.6em; }
  .nose { --x: 416; --y: 142; }
  .doors { --x: 416; --y: 968; }
  .headcount { font-size: 1.4em; line-height: 1.1; }

  .about { position: absolute; top: calc(200 * var(--unit)); right: 6px; left: calc(416 * var(--unit)); }
  .aboard, .legend { position: static; width: auto; text-align: left; overflow-wrap: anywhere; }
  .legend { flex-direction: column; gap: 0.8em; margin-top: 1.6em; }
  li:last-child { margin-left: 0; }
}
