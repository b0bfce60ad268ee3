@import "stet/look";

@palette { color: #7aa2ff; gray: cool; buttons: ink }

:root {
  --radius: 8px;
  --night: #090d14;
  --panel: #111823;
  --raised: #1a2433;
  --line: #273346;
  --steel: #55657e;
  --dim: #98a7bd;
  --ink: #eaf0f9;
  --alarm: #ff6262;
  --hazard: #ffc233;
  --mistake: #ff9457;
  --late: #a8dcff;
  --better: #56e39f;

  /* These give the look's own controls the same blue cast. Only a printout is ever light. */
  --background: light-dark(white, #111823);
  --card: light-dark(white, #111823);
  --popover: light-dark(white, #1a2433);
  --secondary: light-dark(white, #222e41);
  --muted: light-dark(white, #222e41);
  --accent: light-dark(white, #222e41);
  --border: #273346;
}

html, body { background: var(--night); color: var(--ink); font-variant-numeric: tabular-nums; }

.stop-1 { --stop: #e6dc74; }
.stop-2 { --stop: #ff8fc7; }
.stop-3 { --stop: #8fdc6e; }
.stop-4 { --stop: #4fd8dc; }
.stop-5 { --stop: #74a5ff; }
.stop-6 { --stop: #c29bff; }
.stop-7 { --stop: #ffa463; }
.stop-8 { --stop: #e9e6e1; }
.stop-9 { --stop: #f562f0; }

.blame-loading { --blame: var(--mistake); }
.blame-picking { --blame: var(--late); }

.panel { background: var(--panel); border: 1px solid var(--line); border-radius: 12px; }

.eyebrow {
  margin: 0;
  color: var(--dim);
  font-size: 0.72rem;
  font-weight: 600;
  letter-spacing: 0.08em;
  text-transform: uppercase;
}

/* The page's only toast has a Dismiss button of its own, so it needs no × as well. */
.toast-dismiss { display: none; }
