.note {
  display: flex;
  align-items: start;
  gap: 0.6rem;
  margin-bottom: 0.45rem;
  padding: 0.55rem 0.35rem 0.55rem 0.7rem;
  cursor: grab;
  user-select: none;
  -webkit-user-select: none;
}

.note:hover { border-color: var(--input); }
.note.selected { border-color: var(--primary); box-shadow: 0 0 0 1px var(--primary); }
.note.held { border-style: dashed; opacity: 0.4; }
.note > input { flex: none; margin: 0.25rem 0 0; }
.note > button { flex: none; margin-block: -0.15rem; color: var(--muted-foreground); }
.star { margin-inline-end: -0.6rem; }
.note > .star[aria-pressed="true"] { background: none; color: light-dark(#a87400, #f0c040); }
.star[aria-pressed="true"] :global(svg) { fill: currentColor; }
.note .said { display: block; cursor: inherit; }
.body { display: grid; flex: 1; grid-template-columns: minmax(0, 1fr); gap: 0.35rem; min-width: 0; }

.carried {
  position: fixed;
  z-index: 10;
  display: flex;
  align-items: center;
  gap: 0.5rem;
  width: max-content;
  max-width: 19rem;
  margin: 1.1rem 0 0 0.6rem;
  padding: 0.5rem 0.8rem;
  box-shadow: var(--lifted);
  rotate: 2deg;
  pointer-events: none;
}

.carried .said { overflow: hidden; text-overflow: ellipsis; white-space: nowrap; }

.selection {
  position: fixed;
  inset: auto 0 1rem;
  flex-wrap: nowrap;
  width: max-content;
  max-width: 100%;
  margin-inline: auto;
  padding: 0.45rem 0.5rem 0.45rem 1rem;
  border: 1px solid var(--border);
  border-radius: 12px;
  background: var(--slip);
  box-shadow: var(--lifted);
}

/* A narrow window has its tabs along the bottom. */
@media (width < 960px) {
  .selection { bottom: 3.75rem; }
}
