form { max-width: none; }

textarea {
  min-height: 11rem;
  max-height: 40dvh;
  font-family: var(--font-quote);
  font-size: 1.02rem;
}

.row { align-items: baseline; }
.layout { display: flex; flex: none; align-items: center; gap: 0.5rem; }
.layout select { width: auto; }
.first { flex: 1 1 10rem; width: 0; margin: 0; }
.first, .column span { overflow: hidden; text-overflow: ellipsis; white-space: nowrap; }
.left-out { margin: -0.4rem 0 0; padding-inline-start: 1.5rem; }

.sheet { display: grid; grid-template-columns: minmax(0, 1fr); gap: 0.6rem; }
fieldset { min-width: 0; }
.column { display: grid; grid-template-columns: auto minmax(0, 1fr) minmax(0, 2.5fr); }
.sample { font-family: var(--font-quote); font-weight: normal; }
.blanks { margin: 0; }

.joined { display: grid; gap: 0.5rem; max-height: 7.5rem; margin: 0; padding: 0; overflow-y: auto; }

.joined li {
  display: block;
  margin: 0;
  padding-inline-start: 0.6rem;
  border-inline-start: 3px solid var(--tint);
  font-family: var(--font-quote);
  white-space: pre-wrap;
  overflow-wrap: anywhere;
}

.joined div { min-height: 1lh; }

/* The box and the lists share what the rest of the form leaves of the window. */
form:has(.choices, .joined) textarea { min-height: 0; height: clamp(4rem, 50dvh - 17rem, 11rem); }

.choices {
  display: grid;
  gap: 0.6rem;
  max-height: max(8.5rem, 50dvh - 12.75rem, 100dvh - 41rem);
  margin: -0.25rem;
  padding: 0.25rem;
  overflow-y: auto;
}

.column:has(:checked) { scroll-initial-target: nearest; }

/* If the form still doesn't fit, its buttons stick to the edge of the dialog or the first screen. */
footer {
  position: sticky;
  bottom: calc(-1 * var(--outer-padding, 1.5rem));
  margin-bottom: -1rem;
  padding-bottom: 1rem;
  background: var(--outer-background, var(--popover));
}

input, select, .choices { scroll-margin-bottom: 4.5rem; }
