form { max-width: none; }

textarea {
  min-height: 11rem;
  max-height: 40dvh;
  font-family: var(--font-quote);
  font-size: 1.02rem;
}

.row { align-items: baseline; }
.layout { display: flex; flex: none; align-items: center; gap: 0.5rem; }
.layout select { width: auto; }
.first { flex: 1 1 10rem; width: 0; margin: 0; }
.first, .column span { overflow: hidden; text-overflow: ellipsis; white-space: nowrap; }
.left-out { margin: -0.4rem 0 0; padding-inline-start: 1.5rem; }

.sheet { display: grid; grid-template-columns: minmax(0, 1fr); gap: 0.6rem; }
fieldset { min-width: 0; }
.column { display: grid; grid-template-columns: auto minmax(0, 1fr) minmax(0, 2.5fr); }
.sample { font-family: var(--font-quote); font-weight: normal; }
.blanks { margin: 0; }
