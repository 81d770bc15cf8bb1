.workspace { display: grid; grid-template: minmax(0, 1fr) / minmax(0, 1fr); height: 100%; }
.side-panel { margin: 0; padding: 0; }

.workspace > :global([role="tablist"]) {
  margin: 0;
  border-top: 1px solid var(--border);
  background: var(--slip);
}

.workspace > :global([role="tablist"] > *) { flex: 1; justify-content: center; min-height: 3rem; }
