.report-screen {
  display: grid;
  grid-template-columns: 15rem minmax(0, 50rem);
  align-items: start;
  justify-content: center;
  gap: 2rem;
  padding: 2rem 1rem;
}

aside { position: sticky; top: 2rem; }
.contacts { margin: -0.6rem 0 0 1.5rem; }
.exports { display: grid; gap: 0.4rem; margin-top: 0.75rem; }
.exports button { justify-content: start; }

.paper {
  padding: clamp(1.1rem, 4vw, 3.25rem);
  border-radius: 4px;
  background: var(--slip);
  box-shadow: var(--lifted);
}

h1 { margin: 0; font: 500 2.2rem/1.15 var(--font-quote); overflow-wrap: anywhere; }
.summary { margin: 0.4rem 0 0; color: var(--muted-foreground); }

.line { margin-top: 0.9rem; break-inside: avoid; }
.line.top, .across { margin-top: 1.6rem; padding-top: 1rem; border-top: 1px solid var(--border); }
.line header { display: flex; align-items: center; gap: 0.6rem; }
.caption { flex: 1; min-width: 0; font-weight: 600; overflow-wrap: anywhere; }
.top .caption { color: var(--tint); font-size: 1.25rem; }
.numeral { margin-inline-end: 0.3rem; color: var(--muted-foreground); font-weight: 400; }
.tally, .share { min-width: 2.1rem; font-variant-numeric: tabular-nums; text-align: end; }
.top .tally { font-size: 1.25rem; }
.share, .own { color: var(--muted-foreground); font-size: 0.85rem; }
.own { margin: 0.2rem 0 0; }

.compared { color: var(--muted-foreground); font-size: 0.85rem; text-align: end; }
.change { display: inline-block; margin-top: 0.15rem; white-space: nowrap; }
.change :global(svg) { width: 1em; margin-inline-end: 0.15rem; vertical-align: -0.2em; }

/* Colors are for branches. Each change has an arrow and a word, and a rise is also filled. */
.up, .down {
  padding: 0 0.45rem 0 0.3rem;
  border: 1px solid var(--foreground);
  border-radius: 0.7rem;
  color: var(--foreground);
  font-weight: 600;
}

.up { background: var(--foreground); color: var(--slip); print-color-adjust: exact; }

.bar {
  display: flex;
  flex: none;
  width: min(12rem, 18vw);
  height: 0.55rem;
  background: color-mix(in srgb, var(--tint) 9%, transparent);
  print-color-adjust: exact;
}

.bar span { background: var(--tint); }

.line blockquote {
  margin: 0.35rem 0 0;
  padding: 0 0 0 0.8rem;
  border-inline-start: 2px solid color-mix(in srgb, var(--tint) 40%, transparent);
  color: inherit;
}

blockquote::before { content: "“"; }
blockquote::after { content: "”"; }

.across { font-size: 1.25rem; }
.across small { color: var(--muted-foreground); font-size: 0.85rem; font-weight: 400; }
.thread { margin-top: 1rem; break-inside: avoid; }
.thread p { margin: 0 0 0.35rem; }
.thread .compared { margin: -0.35rem 0 0.35rem; }

@media (width < 900px) {
  .report-screen { grid-template-columns: minmax(0, 1fr); padding: 0.75rem; }
  aside { position: static; order: 1; }
}

@media print {
  .report-screen { display: block; padding: 0; }
  aside { display: none; }
  .paper { padding: 0; box-shadow: none; }
}
