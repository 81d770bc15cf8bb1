h2 { color: var(--tint); overflow-wrap: anywhere; }

.vocabulary {
  display: flex;
  flex-wrap: wrap;
  gap: 0.3rem;
  margin: 0;
  padding: 0;
  list-style: none;
}

.vocabulary li { margin: 0; border-radius: 4px; font: 1rem var(--font-quote); }
.vocabulary small { color: inherit; font: 0.72rem var(--font-sans); }
.both-months { display: block; margin-top: 0.4rem; }

.fold {
  display: flex;
  flex: 1;
  align-items: center;
  justify-content: start;
  gap: 0.3rem;
  min-height: 1.75rem;
  font: inherit;
}

.last-month { --slip: var(--desk); }
