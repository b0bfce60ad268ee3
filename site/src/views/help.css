p { color: var(--dim); }
strong { color: var(--ink); }

@media (width < 640px) {
  .words { display: none; }
}
