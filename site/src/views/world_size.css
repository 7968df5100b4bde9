.world-size { flex: none; width: var(--world-size-width); }
.world-size :global(small) { line-height: var(--caption-height); }
