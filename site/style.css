@import "stet/look";

/* This sheet has what several views share. Each view's own styles are beside it. */
@palette { color: #1f6f6b; gray: warm }

:root {
  --font-quote: "Iowan Old Style", Charter, Georgia, "Hiragino Mincho ProN", "Yu Mincho", "Liberation Serif", serif;
  --font-heading: var(--font-quote);
  --desk: light-dark(#f4f0e8, #171614);
  --paper: light-dark(#faf8f3, #1d1c19);
  --slip: light-dark(#fff, #272522);
  --lifted: 0 10px 30px -12px light-dark(#40301050, #000);
  --tint: var(--primary-text);
}

/* Each branch has a color, which its headings, bars and clues all take. */
.tint-0 { --tint: light-dark(#a8480f, #f2a672); }
.tint-1 { --tint: light-dark(#1f62b0, #8dbcf5); }
.tint-2 { --tint: light-dark(#7a45b0, #c8a4f0); }
.tint-3 { --tint: light-dark(#23733a, #8ad29c); }
.tint-4 { --tint: light-dark(#b02f63, #f59ac0); }
.tint-5 { --tint: light-dark(#7d6400, #e0c65c); }
.tint-6 { --tint: light-dark(#0c6f7d, #72d2df); }
.tint-7 { --tint: light-dark(#55607a, #b3bdd6); }

body { margin: 0; }

@media screen {
  body { background: var(--desk); }
  .app { display: grid; grid-template: auto minmax(0, 1fr) / minmax(0, 1fr); height: 100dvh; }
  .screen { height: 100%; margin: 0; padding: 0; }
  .screen { overflow: auto; }
}

dialog.roomy { width: 42rem; }
.floating-panel.work-menu { --popover-width: 14rem; padding: 0.3rem; }
.work-menu button { justify-content: start; width: 100%; margin: 0; }

/* A pane has a header, and a part that scrolls. */
.pane { display: flex; flex-direction: column; height: 100%; min-width: 0; }

.pane > header {
  display: flex;
  flex: none;
  align-items: center;
  gap: 0.5rem;
  min-height: 3.4rem;
  padding: 0.5rem 1rem;
}

.pane > header h2 { margin: 0 auto 0 0; font-size: 1.25rem; }

.pane .tools {
  display: grid;
  grid-template-columns: minmax(0, 1fr);
  gap: 0.5rem;
  padding: 0 1rem 0.6rem;
}

.scroller { flex: 1; min-height: 0; padding: 0.15rem 1rem 4rem; overflow: auto; }
.scroller:focus { outline: none; }

.pane h3 {
  display: flex;
  align-items: center;
  justify-content: space-between;
  margin: 1.4rem 0 0.5rem;
  color: var(--muted-foreground);
  font-size: 0.82rem;
  font-weight: 600;
}

.pane h3:first-child { margin-top: 0; }

.count {
  color: var(--muted-foreground);
  font: 500 0.9rem var(--font-sans);
  font-variant-numeric: tabular-nums;
}

/* A slip of paper, with what a customer said on it. */
.cards { margin: 0; padding: 0; list-style: none; }

.slip {
  border: 1px solid var(--border);
  border-radius: 8px;
  background: var(--slip);
  box-shadow: 0 1px 2px #0000000d;
}

.said {
  margin: 0;
  font: 1.04rem/1.4 var(--font-quote);
  overflow-wrap: anywhere;
  white-space: pre-wrap;
}

mark {
  padding: 0;
  border-radius: 2px;
  background: color-mix(in srgb, var(--tint) 16%, transparent);
  color: inherit;
}

/* The name of a heading, in its branch's color. */
.tag {
  display: inline-flex;
  align-items: center;
  gap: 0.3rem;
  min-height: 1.6rem;
  padding: 0.1rem 0.6rem;
  border: 1px solid transparent;
  border-radius: 0.8rem;
  background: color-mix(in srgb, var(--tint) 10%, transparent);
  color: var(--tint);
  font-size: 0.8rem;
  font-weight: 500;
  overflow-wrap: anywhere;
}

/* A proposal, such as a split or a theme. */
.idea { display: grid; gap: 0.55rem; margin-bottom: 0.5rem; padding: 0.75rem 0.85rem; }
.idea header { display: flex; align-items: center; gap: 0.5rem; }
.idea header > svg { flex: none; color: var(--tint); }
.idea header p { flex: 1; min-width: 0; margin: 0; overflow-wrap: anywhere; }
