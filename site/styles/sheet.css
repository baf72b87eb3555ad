/* The field sheet. A plot's colors say how far it has got. */
.is-unweighed { --edge: var(--input); --fill: var(--card) }
.is-submitted { --edge: light-dark(#c9940f, #c99b2e); --fill: light-dark(#fdf0c9, #40330f) }
.is-sent_back { --edge: light-dark(#cf4a35, #e07361); --fill: light-dark(#fde0da, #47201a) }
.is-approved { --edge: light-dark(#5e9c48, #6fae58); --fill: light-dark(#dff0d5, #21361a) }
.is-lost {
  --edge: var(--input);
  --fill: repeating-linear-gradient(135deg, var(--muted) 0 4px, var(--card) 4px 8px);
}
.legend {
  display: flex;
  flex-wrap: wrap;
  gap: 0.3rem 1.1rem;
  margin: 0;
  padding: 0;
  font-size: 0.85rem;
  color: var(--muted-foreground);
}
.legend > li { display: flex; align-items: center; gap: 0.4rem; margin: 0 }
.key {
  flex: none;
  width: 0.9rem;
  height: 0.9rem;
  border: 1px solid var(--edge);
  border-radius: 3px;
  background: var(--fill);
}
.picking-bar { display: flex; flex-wrap: wrap; align-items: center; gap: 0.6rem 1.5rem }
.picking-bar > h2 { margin: 0; font: 700 1.7rem / 1.2 var(--font-heading) }
.picking-bar > .toolbox { flex-basis: 100% }
.sheet { display: grid; gap: 1.5rem 2rem; align-items: start }
.sheet-row > h3 {
  margin-block-end: 0.4rem;
  font: 600 0.8rem var(--font-sans);
  color: var(--muted-foreground);
}
.sheet-row > div {
  display: grid;
  gap: 5px;
  grid-template-columns: repeat(auto-fill, minmax(4.9rem, 1fr));
}
.stake {
  display: grid;
  justify-items: center;
  gap: 0;
  padding: 0.45rem 0.1rem;
  border: 1px solid var(--edge);
  border-radius: 6px;
  background: var(--fill);
  font-variant-numeric: tabular-nums;
}
.stake > span {
  display: flex;
  align-items: center;
  gap: 2px;
  font-size: 0.75rem;
  white-space: nowrap;
}
.stake svg { width: 0.8rem; height: 0.8rem }
.stake[aria-pressed=true] { outline: 3px solid var(--foreground); outline-offset: -1px }
.plot-panel { gap: 0.9rem }
.plot-panel form { gap: 0.9rem }
.plot-panel > .row:first-child { justify-content: space-between }
.plot-panel > .row > h2 { margin: 0; font-size: 2rem; outline: none; scroll-margin-top: 6rem }
.plot-panel .segmented, .plot-panel form > button { width: 100% }
.plot-panel .segmented > button { flex: 1 }
.plot-panel form > button { min-height: 2.9rem }
.scale {
  height: 3.4rem;
  font-size: 1.8rem;
  font-variant-numeric: tabular-nums;
  scroll-margin-top: 14rem;
}
.plot-panel:has(.newer) .scale { scroll-margin-top: 21rem }
.history {
  display: grid;
  gap: 0.6rem;
  margin: 0;
  padding: 1rem 0 0;
  border-top: 1px solid var(--border);
  list-style: none;
  overflow-wrap: anywhere;
}
.history > li { display: grid; margin: 0 }
.history p { margin: 0 }
@media (width >= 52rem) {
  .sheet { grid-template-columns: 21rem minmax(0, 1fr) }
  .plot-panel { position: sticky; top: 4.5rem }
}

/* A flag is a sentence, so unlike other badges it wraps. */
.flag { min-width: 9rem; max-width: 100%; height: auto; white-space: normal }
.flag > svg { flex: none }

/* The review */
.reading { display: flex; flex-wrap: wrap; align-items: center; gap: 0.2rem 0.5rem }
.review .wrap { overflow-wrap: anywhere }
.notes { display: grid; gap: 0.4rem }
.notes > p { margin: 0 }

/* A tablet hasn't room for the columns, so the table is kept narrow enough to become cards. */
@media (width < 68rem) {
  .section:has(.review) { max-width: 40rem }
}
