/* Its size is contained, so that it scrolls instead of growing taller than the replay. */
aside { display: grid; align-content: start; gap: 18px; padding: 16px 18px; overflow-y: auto; contain: size; }
aside > :global(*) { min-width: 0; }

nav { display: flex; align-items: center; gap: 6px; }
.back { margin: 0 auto 0 -8px; }

figure, .summary { display: grid; gap: 6px; margin: 0; }
blockquote { margin: 0; padding: 0; border: 0; color: var(--ink); font-size: 1.1rem; line-height: 1.4; }
.left-behind { margin: 0; color: var(--hazard); font-weight: 600; }
figcaption, .hint { margin: 0; color: var(--dim); font-size: 0.8rem; }

aside :global([role="tabpanel"]) { padding-top: 12px; }

/* A long route can make the page scroll, and the top of a verdict shouldn't go with it. */
@media (width >= 1060px) {
  aside { position: sticky; top: 12px; max-height: calc(100dvh - 24px); }
}

@media (width < 1060px) {
  aside { contain: none; }

  /* There's no room beside the replay, so what's selected stays in view along the bottom. */
  .detail { position: sticky; bottom: 0; max-height: 42dvh; box-shadow: 0 -8px 30px black; }
}
