@import "stet/look";

@palette { color: #a86a0c; gray: warm; buttons: ink }

:root {
  --font-heading: "Iowan Old Style", "Palatino Linotype", Palatino, Georgia, serif;
  --font-size: 14px;
  --radius: 10px;
  --paper: #fbf7ec;
  --card-paper: #fffefa;
  --line: #e5dcc5;
  --sea: #c9e2e0;
}

/* The host card's height changes with the year, and a scrollbar mustn't shift the slider. */
@media (width >= 62rem) {
  html { scrollbar-gutter: stable }
}

body { background: var(--paper) }

.app { max-width: 120rem; margin-inline: auto; padding: 12px 20px 16px }

.app > header {
  display: flex;
  flex-wrap: wrap;
  align-items: center;
  justify-content: space-between;
  gap: 8px 16px;
  margin-bottom: 12px;
}

h1, h2, p { margin: 0 }

/* Any sentence may have a name in it that's wider than a phone. */
h2, p { overflow-wrap: anywhere }

h1 { font-size: 1.6rem; line-height: 1.15 }

main { display: grid; grid-template-columns: minmax(0, 1fr) 25rem; align-items: start; gap: 20px }

.stage { position: sticky; top: 12px; display: grid; gap: 10px }

aside { display: grid; grid-template-columns: minmax(0, 1fr); gap: 10px }

.sea { display: grid; grid-template: minmax(50px, auto) auto / minmax(0, 1fr); overflow: hidden; border-radius: 14px; background: var(--sea) }

.toolbar, .roster-bar, .adders { display: flex; align-items: center; gap: 6px }

/* A finger's buttons keep their size, so they close up, and then take a second row. */
.toolbar { flex-wrap: wrap }

@media (width < 25rem) {
  .toolbar { column-gap: 0 }
}

/* Where they don't all fit, the buttons go above, so that the tabs stay with their table. */
.roster-bar { flex-wrap: wrap-reverse; justify-content: end }

.roster-bar [role="tablist"] { flex: 1 0 auto; gap: 12px }

.adders button { gap: 3px; padding-inline: 7px 9px }

[role="tabpanel"] { margin: 0; padding: 0 }

/* The four tables are dense, so that a whole family fits beside the map. */
.roster-table { margin-inline: 0 }

/* A figure is never broken. Its column is as wide as it needs, and the name has the rest. */
.roster-table table { width: 100%; min-width: 0; table-layout: auto; font-size: 0.93rem }

.roster-table :is(td, th) { max-width: none; height: 29px; padding-inline: 0 8px }

.roster-table td { line-height: 1.15; white-space: normal; overflow-wrap: anywhere }

.roster-table .figure { white-space: nowrap }

.roster-table .name { display: flex; align-items: center; gap: 7px; font-weight: 600 }

.roster-table .name i { flex: none; width: 11px; height: 11px; border-radius: 50% }

.roster-table .actions { display: flex; justify-content: end }

.roster-table .actions [aria-pressed="true"] { background: #ffe9a8 }

#reunions { max-height: 70dvh }

/* Where there's room, People keeps a short name on one line, and the others space their figures. */
@media (width >= 30rem) {
  #people th:first-child { width: 7rem }
  #people .whole { white-space: nowrap }
  .roster-table:not(#people) :is(td, th):nth-child(n + 3) { padding-left: 8px }
}

/* On a phone the buttons' column closes up. Balances has no such column. */
@media (width < 30rem) {
  .roster-table { padding-inline: 0 }
  .roster-table:not(#balances) :is(td, th):last-child { width: 2rem; padding-inline: 0 }
}

@media (width < 22.5rem) {
  .roster-table :is(td, th):not(:last-child) { padding-right: 4px }
}

aside .empty { border: 1px dashed #cdbf9d; border-radius: var(--radius) }

aside .empty h2, dialog h2 { font: 700 1.4rem var(--font-heading) }

dialog footer { justify-content: end }

.footnote { margin-top: 8px; color: var(--muted-foreground); font-size: 0.9rem }

@media (width < 48rem) {
  .sea { display: block }
}

@media (width < 62rem) {
  .app { padding-inline: 10px }
  main { grid-template-columns: minmax(0, 1fr) }
  .stage { position: static }
}
