.idea { display: grid; gap: 0.55rem; margin-bottom: 0.5rem; padding: 0.75rem 0.85rem; }
.idea header { display: flex; align-items: center; gap: 0.5rem; }
.idea header > :global(svg) { flex: none; color: var(--tint); }
.idea header p { flex: 1; min-width: 0; margin: 0; overflow-wrap: anywhere; }
.idea ul { display: flex; flex-wrap: wrap; gap: 0.3rem; margin: 0; padding: 0; list-style: none; }
.idea li { margin: 0; }
