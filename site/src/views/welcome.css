.welcome {
  --outer-padding: 2rem;
  --outer-background: var(--slip);
  display: grid;
  grid-template-columns: repeat(auto-fit, minmax(min(24rem, 100%), 1fr));
  align-content: safe center;
  align-items: center;
  gap: 2rem 4rem;
  padding: var(--outer-padding) max(1.25rem, 50% - 35rem);
  overflow: auto;
}

h1 { margin: 0; font-size: clamp(2rem, 3.6vw, 2.9rem); font-weight: 500; line-height: 1.1; }
h1 em { display: block; color: var(--primary-text); }
.lead { margin: 1rem 0 1.75rem; color: var(--muted-foreground); font-size: 1.1rem; }

.start {
  display: grid;
  grid-template-columns: minmax(0, 1fr);
  gap: 1rem;
  padding: 1.5rem;
  border: 1px solid var(--border);
  border-radius: 14px;
  background: var(--slip);
  box-shadow: var(--lifted);
}

.start h2 { margin: 0; font-size: 1.3rem; }
.start small { align-self: center; margin-inline-end: auto; }
.samples { padding-top: 1rem; border-top: 1px solid var(--border); }

.illustration { display: grid; justify-items: start; gap: 0.6rem; }
.slip { padding: 0.7rem 1rem; rotate: -1.5deg; }
.slip:nth-child(2) { margin-inline-start: 12%; rotate: 1deg; }
.slip:nth-child(3) { margin-inline-start: 4%; rotate: -0.5deg; }
.slip p { margin: 0 0 0.4rem; font: 1.1rem var(--font-quote); }
.slip small { margin-inline-start: 0.5rem; }
