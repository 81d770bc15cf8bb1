.outline { background: var(--paper); }
progress { width: 4rem; }

.outline :global([role="tree"]) { border: 0; background: none; font-size: 0.95rem; }
.outline :global([role="treeitem"]) { min-height: 2.4rem; border-radius: 8px; }
.outline :global([role="treeitem"] > :has(.heading)) { flex: 1; min-width: 0; }

.heading { display: flex; flex: 1; align-items: center; gap: 0.5rem; min-width: 0; }
.title { flex: 1; overflow: hidden; text-overflow: ellipsis; white-space: nowrap; }
.top .title { color: var(--tint); font-weight: 650; }
.size { min-width: 1.6rem; font-variant-numeric: tabular-nums; font-weight: 600; text-align: end; }
.more { min-width: 1.7rem; color: var(--muted-foreground); font-size: 0.8rem; }

.bar { display: flex; flex: none; width: 5.5rem; height: 0.55rem; }
.bar span { transition: width 0.3s; }
.solid { background: var(--tint); }
.hatched { background: repeating-linear-gradient(120deg, var(--tint) 0 1px, transparent 1px 4px); }
.heading:not(.top) .bar { opacity: 0.65; }

.new-heading {
  position: sticky;
  bottom: 0;
  display: flex;
  align-items: center;
  justify-content: center;
  gap: 0.4rem;
  width: 100%;
  min-height: 3.5rem;
  margin-top: 0.75rem;
  border: 1.5px dashed var(--input);
  border-radius: 10px;
  background: var(--paper);
  color: var(--muted-foreground);
}

.new-heading:hover { color: var(--foreground); }

/* Where the notes that are being dragged would land. */
.new-heading.aimed,
.outline :global([role="treeitem"]:has(.aimed)) {
  outline: 2px solid var(--primary);
  outline-offset: -2px;
  background: var(--slip);
}
