/* The field sheet */
.picking-bar { display: flex; flex-wrap: wrap; align-items: center; gap: 0.6rem 1.5rem }
.picking-bar > h2 { margin: 0; font: 700 1.7rem / 1.2 var(--font-heading) }
.picking-bar > .toolbox { flex-basis: 100% }
.sheet { display: grid; gap: 1.5rem 2rem; align-items: start }
.sheet-row > h3 {
  margin-block-end: 0.4rem;
  font: 600 0.8rem var(--font-sans);
  color: var(--muted-foreground);
}
.sheet-row > div {
  display: grid;
  gap: 5px;
  grid-template-columns: repeat(auto-fill, minmax(4.9rem, 1fr));
}
.stake {
  display: grid;
  justify-items: center;
  gap: 0;
  padding: 0.45rem 0.1rem;
  border: 1px solid var(--edge);
  border-radius: 6px;
  background: var(--fill);
  font-variant-numeric: tabular-nums;
}
.stake > span {
  display: flex;
  align-items: center;
  gap: 2px;
  font-size: 0.75rem;
  white-space: nowrap;
}
.stake svg { width: 0.8rem; height: 0.8rem }
.stake[aria-pressed=true] { outline: 3px solid var(--foreground); outline-offset: -1px }
.plot-panel { gap: 0.9rem }
.plot-panel form { gap: 0.9rem }
.plot-panel > .row:first-child { justify-content: space-between }
.plot-panel > .row > h2 { margin: 0; font-size: 2rem; outline: none; scroll-margin-top: 6rem }
.plot-panel .segmented, .plot-panel form > button { width: 100% }
.plot-panel .segmented > button { flex: 1 }
.plot-panel form > button { min-height: 2.9rem }
.scale {
  height: 3.4rem;
  font-size: 1.8rem;
  font-variant-numeric: tabular-nums;
  scroll-margin-top: 14rem;
}
.plot-panel:has(.newer) .scale { scroll-margin-top: 21rem }
.history {
  display: grid;
  gap: 0.6rem;
  margin: 0;
  padding: 1rem 0 0;
  border-top: 1px solid var(--border);
  list-style: none;
  overflow-wrap: anywhere;
}
.history > li { display: grid; margin: 0 }
.history p { margin: 0 }
@media (width >= 52rem) {
  .sheet { grid-template-columns: 21rem minmax(0, 1fr) }
  .plot-panel { position: sticky; top: 4.5rem }
}
