.offers { display: flex; flex-wrap: wrap; align-items: center; gap: 0.3rem; }
small { color: var(--muted-foreground); font-size: 0.78rem; }

.tag {
  flex: 0 1 auto;
  width: auto;
  min-width: 0;
  height: auto;
  text-align: start;
  white-space: normal;
  cursor: pointer;
}

.tag.rival {
  border: 1px dashed color-mix(in srgb, var(--tint) 55%, transparent);
  background: none;
}

.tag:hover { background: var(--tint); color: var(--slip); }
