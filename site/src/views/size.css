.size { grid-area: 3 / 2; }
.size :global(.captioned) { column-gap: 0.5rem; }
.size :global(input) { --ring: var(--ink); }
.busy :global(input) { opacity: 0.45; }
