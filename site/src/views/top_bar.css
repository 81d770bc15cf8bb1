.top-bar {
  display: flex;
  align-items: center;
  gap: min(1.5rem, 2vw);
  min-height: 3.4rem;
  padding: 0 1rem;
  border-bottom: 1px solid var(--border);
  background: var(--slip);
}

.name { display: flex; align-items: center; gap: 0.5rem; font: 600 1.1rem var(--font-heading); }
.name :global(svg) { width: 1.4rem; height: 1.4rem; color: var(--primary-text); }
.actions { display: flex; align-items: center; gap: 0.25rem; margin-inline-start: auto; }
.top-bar :global([role="tablist"]) { align-self: stretch; margin: 0; border: 0; box-shadow: none; }

@media print {
  .top-bar { display: none; }
}
