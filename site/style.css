@import "stet/look";

@palette { color: #7a3e1d; gray: warm }

:root {
  --font-heading: "Iowan Old Style", "Palatino Linotype", Palatino, Georgia, serif;
  --paper: light-dark(#f8f2e9, #17110d);
  --panel: light-dark(#fffdf9, #221a15);
  --tint: light-dark(#f6eee2, #2b211a);
  --wrapper: #35190c;

  /* Each credit has the same color wherever it's drawn. */
  --beans: light-dark(#c8702a, #dd8a45);
  --ground: light-dark(#5e321c, #b07c5a);
  --butter: light-dark(#dcb032, #e8c65a);
  --powder: light-dark(#96647c, #c491a9);
  --lost: light-dark(#a3968a, #857769);
  --covered: light-dark(#3f7550, #84bd94);
  --overdrawn: light-dark(#b9261c, #ff8d80);
  --overdrawn-tint: light-dark(#fde5df, #48201b);
}

html { scroll-padding-top: 3.2rem }
html, body { background: var(--paper) }

.masthead, .page > main { padding-inline: max(1rem, 2vw, (100% - 86rem) / 2) }
.page > main { display: grid; grid-template-columns: minmax(0, 1fr); gap: 1rem; padding-block: 1rem 3rem }

/* The buttons here are on a dark bar, whichever look the page has. */
.masthead {
  position: sticky;
  top: 0;
  z-index: 10;
  display: flex;
  align-items: center;
  gap: 0.25rem;
  padding-block: 0.6rem;
  background: var(--wrapper);
  color: #fbeedb;

  h1 { display: flex; align-items: center; gap: 0.6rem; margin: 0 auto 0 0; font-size: 1.35rem }
  h1 svg { color: #e8b95a }
  > button { color: inherit }
  > button:hover:enabled, > button[aria-expanded="true"] { background: #ffffff22 }
}

.intro { margin: -0.25rem 0; color: var(--muted-foreground); font-size: 0.9rem }

.panel {
  padding: 0.85rem 1.1rem;
  border: 1px solid var(--border);
  border-radius: 0.75rem;
  background: var(--panel);

  h2 { margin: 0; font-size: 1.05rem }
}

.charts { display: grid; grid-template-columns: repeat(auto-fit, minmax(min(30rem, 100%), 1fr)); gap: 1rem }

.workbench {
  min-height: 30rem;
  padding-top: 0.4rem;

  > header { display: flex; flex-wrap: wrap; align-items: center; justify-content: space-between; gap: 0.5rem 1rem }
  [role="tablist"] { flex: 1 1 auto }
  [role="tabpanel"] { margin: 0; padding: 0.5rem 0 0 }
}

.sides { display: flex; flex-wrap: wrap; gap: 1.5rem 3rem; padding-top: 0.6rem }
.sides > * { display: grid; grid-template-columns: minmax(0, 1fr); align-content: start; gap: 0.6rem; flex: 1 1 17rem; min-width: 0 }
.sides > :first-child { flex: 3 1 40rem }

.note-bar { display: grid; grid-template-columns: 1fr auto; align-items: center; gap: 0.5rem }

/* A touch screen has no key that starts an entry, so it gets a button. */
@media not (any-pointer: coarse) {
  .touch-only { display: none }
}

.hint { margin: 0; color: var(--muted-foreground); font-size: 0.85rem }
.lead { display: flex; flex-wrap: wrap; align-items: start; gap: 0.3rem 1.5rem; padding-block: 0.6rem }
.lead .hint { flex: 1 1 20rem }
.faint { color: var(--muted-foreground); opacity: 0.75 }

/* The grids. A row's or a cell's look comes from a class on what's inside it. */
.sheet {
  --row-background: var(--panel);
  max-height: calc(100dvh - 5rem);
  background: var(--panel);
  font-size: 0.85rem;
  font-variant-numeric: tabular-nums;

  /* The figures would scroll through any room at the side, and show to the left of the names. */
  margin-inline: 0;
  padding-inline: 0;

  /* A picked cell is scrolled clear of the header and the names. Any further, and it would leave the pointer. */
  scroll-padding: 2rem 0 0 var(--names-width);

  table { font-size: inherit }

  /* A click focuses the table, which would scroll all of it into view from under the pointer.
     The two margins together have to be more than the tallest table. */
  &, table { scroll-margin-block: -10000px }

  /* No figure may be cut short, whatever the font, so a column grows if its width turns out too small. */
  table { table-layout: auto }
  th { min-width: var(--width) }

  /* A long name, or the field that's being typed in, mustn't widen its column. */
  td:first-child, td:has(input) { max-width: 0 }

  /* The table would give all its spare width to the last column. */
  :is(col, th):not(:first-child) { width: auto !important }
  td, th { height: 2rem; padding-block: 0; padding-inline: 0.55rem }
  td:has(input) { padding-inline: 0 }
  td input { height: 1.8rem; min-height: 0; padding-inline: 0.55rem; scroll-margin-bottom: 2.5rem }
  td:last-child { font-weight: 600 }
  td:has(.overdrawn) { background: var(--overdrawn-tint); color: var(--overdrawn); font-weight: 600 }
}

/* The line under a grid says why an entry was refused, so it stays on the screen. */
.sheet + * {
  position: sticky;
  bottom: 0;
  z-index: 5;
  width: fit-content;
  pointer-events: none;

  &:not(:empty) { padding: 0.2rem 0.7rem; border-radius: 0.4rem; background: var(--foreground); color: var(--panel) }
}

.sheet:has(input) + :not(:empty) { background: var(--overdrawn) }

/* A shaded row would stick out past the table's sides. */
:is(.sheet, .report) td:is(:first-child, :last-child) { box-shadow: none }

.plan {
  .line-sales::after { content: " sales"; color: var(--muted-foreground) }
  tr:has(.line:not(.line-bought, .line-sales)) { --row-background: var(--tint) }
  tr:has(.line-bought, .line-claimed) { font-weight: 600 }
  tr:has(.line-claimed) { color: var(--covered) }
  tr:has(.line-overdrawn) { color: var(--overdrawn) }
}

.opening-total p { margin: 0 }

.opening {
  max-height: min(27rem, 100dvh - 5rem);

  .lapsed { color: var(--muted-foreground); text-decoration: line-through }
  td:has(.last) { font-weight: normal }
  :is(td, th):last-child { padding-inline-start: 1.5rem }
  table :is(col, th):last-child { width: 14rem !important }
}

.recipes td:has(.result) { background: var(--tint); font-weight: normal }

/* Its width is fixed, so that picking another product moves neither the buttons nor the grid. */
.remove { width: 13rem; justify-content: start }
.remove > span { overflow: hidden; text-overflow: ellipsis }

/* All of the ledger shows, and its header scrolls away, so each credit's heading repeats the months. */
.ledger {
  max-height: none;

  .table-count { display: none }
  .table-group td:first-child { position: sticky; left: 0; z-index: 1 }
  .period { color: var(--muted-foreground); font-weight: normal }
  tr:has(.line-closing) { --row-background: var(--tint); font-weight: 600 }
  td:has(.of-beans) { border-left: 4px solid var(--beans) }
  td:has(.of-ground) { border-left: 4px solid var(--ground) }
  td:has(.of-butter) { border-left: 4px solid var(--butter) }
  td:has(.of-powder) { border-left: 4px solid var(--powder) }
}

.report {
  --row-background: var(--panel);
  max-height: 80vh;
  font-variant-numeric: tabular-nums;

  .overdrawn { color: var(--overdrawn); font-weight: 600 }
}

/* On a phone, half of the table is too little for the longest weights. */
.top-ups table { table-layout: auto }

@media (max-width: 40rem) {
  html { scroll-padding-top: 0 }
  .masthead { position: static; flex-wrap: wrap; justify-content: space-between }
  .masthead h1 { flex-basis: 100% }
  .page > main { padding-inline: 0.6rem }
  .report { max-height: none }
  .workbench [role="tablist"] { flex-wrap: wrap; row-gap: 0 }
  .sheet { scroll-padding-left: 8rem }
  .sheet :is(col, th):first-child { width: 8rem !important; min-width: 8rem }
  .sheet td:first-child, .ledger .table-group button span { line-height: 1.1; text-align: start; white-space: normal }
}
