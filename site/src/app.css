main {
  display: grid;
  grid-template-columns: minmax(0, 1fr) 23rem;
  gap: 12px;
  max-width: 108rem;
  margin: 0 auto;
  padding: 12px 16px;
}

header { display: flex; flex-wrap: wrap; grid-column: 1 / -1; align-items: center; gap: 8px; }
h1 { display: flex; align-items: center; gap: 10px; margin: 0 auto 0 0; font-size: 1.25rem; }
h1 :global(svg) { width: 26px; height: 26px; color: var(--hazard); }

.stage { overflow: clip; }
main > :global(aside) { grid-row: span 2; }

@media (width < 1060px) {
  main { grid-template-columns: minmax(0, 1fr); }
  main > :global(aside) { order: 1; }

  /* Whatever is scrolled to has to clear the findings, which stick to the bottom of the window. */
  main:has(:global(.detail)) > :global(section *) { scroll-margin-bottom: 46dvh; }
}

@media (width < 640px) {
  main { padding: 10px 8px; }
  header { column-gap: 2px; }
  h1 { gap: 6px; font-size: 1.05rem; }
  .segmented { order: 1; width: 100%; }
  .segmented button { flex: auto; padding-inline: 4px; font-size: 0.8rem; }

  /* The controls stick there instead when no pallet is selected. */
  main:not(:has(:global(.detail))) .transport { position: sticky; bottom: 0; background: var(--panel); }
  main:not(:has(:global(.detail))) :global(.pallet) { scroll-margin-bottom: 13rem; }
}
