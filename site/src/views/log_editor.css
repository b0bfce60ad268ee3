.editor { width: 48rem; max-width: calc(100vw - 16px); }
.sides { display: grid; grid-template-columns: minmax(0, 1fr) 13rem; gap: 18px; }
.entry, .sample { display: grid; grid-template-columns: minmax(0, 1fr); align-content: start; gap: 8px; }

/* The frame scrolls in place of the field, so that a bad line can be brought into view. */
.frame { --code-min-height: 20rem; --code-max-height: none; max-height: calc(var(--code-min-height) + 4px); }
.frame { overflow-y: auto; border: 1px solid var(--steel); border-radius: 6px; }
.frame:focus-within { border-color: var(--ring); }
.frame :global(*) { outline: none; }
.lines { position: relative; }
#bad-line { position: absolute; scroll-margin: 4rem; }

.sides p, pre { margin: 0; }
#problem { overflow-wrap: anywhere; }
.sample p, pre { font-size: 0.8rem; }
.sample p { color: var(--dim); }
footer { flex-wrap: wrap; }
.remove { margin-right: auto; }

@media (width < 640px) {
  .sample :disabled { display: none; }
  .opener { padding-inline: 8px; }
  .opener :global(svg) { display: none; }
  .sides { grid-template-columns: minmax(0, 1fr); gap: 10px; }
  .frame { --code-min-height: 10rem; }
}
