form { max-width: none; }

textarea {
  min-height: 11rem;
  max-height: 40dvh;
  font-family: var(--font-quote);
  font-size: 1.02rem;
}

.row { flex-wrap: nowrap; align-items: baseline; }
.layout { display: flex; flex: none; align-items: center; gap: 0.5rem; }
.layout select { width: auto; }
.first { min-width: 0; margin: 0; overflow: hidden; text-overflow: ellipsis; white-space: nowrap; }
.left-out { margin: -0.4rem 0 0; padding-inline-start: 1.5rem; }
