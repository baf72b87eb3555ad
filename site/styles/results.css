/* The ranking */
:root { --ahead: light-dark(#2f7a1f, #7cc566); --behind: light-dark(#b5471f, #f0946f) }
.gain { font-variant-numeric: tabular-nums; white-space: nowrap }
.ahead { color: var(--ahead) }
.behind { color: var(--behind) }
.headlines { display: flex; flex-wrap: wrap; gap: 0.75rem; margin: 0 }
.headlines > .card { flex: 1 1 15rem; padding-block: 1rem }
.headlines dt {
  display: flex;
  align-items: center;
  gap: 0.4rem;
  font-size: 0.85rem;
  color: var(--muted-foreground);
}
.headlines dd { margin: 0; color: var(--muted-foreground) }
.headlines dt + dd {
  font: 700 1.7rem / 1.3 var(--font-heading);
  color: var(--foreground);
  overflow-wrap: anywhere;
}
.headlines > .leader { border-color: transparent; background: light-dark(#2c561f, #28451d) }
.headlines > .leader > * { color: #d9ebcf }
.headlines > .leader > dt + dd { color: white }
.rank {
  display: inline-grid;
  place-items: center;
  width: 1.7rem;
  height: 1.7rem;
  border-radius: 50%;
  background: var(--muted);
  font-weight: 650;
}
.rank.first { background: #f0c64b; color: #3a2c00 }
.ranking a { font-weight: 600 }
.ranking tr:has(.mine) {
  --row-background: color-mix(in srgb, var(--primary) 9%, var(--background));
}
.mine { margin-inline-start: 0.5rem }
.spread {
  position: relative;
  height: 1.5rem;
  min-width: 9rem;
  background: linear-gradient(var(--input) 0 0) center / 1px 100% no-repeat, linear-gradient(var(--border) 0 0) center / 100% 1px no-repeat;
}
.spread > span { position: absolute; top: 50%; translate: -50% -50% }
.spread > .dot {
  width: 11px;
  height: 11px;
  border-radius: 50%;
  background: currentColor;
  opacity: 0.6;
}
.spread > .middle { width: 3px; height: 100%; border-radius: 2px; background: var(--foreground) }
.footnote { max-width: 48rem; font-size: 0.9rem }

/* The rows, drawn as bars */
.variety-choice, .coverage > select { width: auto; max-width: 100% }
.track {
  position: relative;
  width: 100%;
  height: 6rem;
  border-bottom: 2px solid light-dark(#a08b72, #6b5b49);
}
.track > span { position: absolute; inset: auto 14% 0 }
.track.is-lost { border-radius: 4px 4px 0 0; background: var(--fill) }
.track.is-pending { border: 1px dashed var(--input); border-radius: 4px 4px 0 0 }
.plot:has(.track) { gap: 0; padding: 0.3rem 0 }
.plot:has(.track):hover { background: var(--muted) }
.plot.standard:has(.track) .plot-name { font-weight: 400; color: var(--muted-foreground) }
.track + .plot-number { margin-top: 0.2rem }
.bar-standard { background: light-dark(#8a7259, #9c8569) }
.bar-variety { background: light-dark(#c9dfb9, #3d5533) }
.bar-ahead { background: var(--ahead) }
.bar-behind {
  background: repeating-linear-gradient(135deg, var(--behind) 0 1.5px, transparent 1.5px 4px);
}
.track > .bar-baseline { inset-inline: -2px; border-top: 1.5px solid var(--foreground) }
.key.bar-baseline { height: 0; border-top: 2px solid var(--foreground); border-radius: 0 }
.caption { font-size: 0.78rem; font-variant-numeric: tabular-nums; color: var(--muted-foreground) }
.faded { opacity: 0.25 }
.plot[aria-pressed=true] { opacity: 1; outline: 2px solid var(--foreground) }
.compared { outline: 2px dashed var(--ink) }
.working { grid-column: 2; display: grid; gap: 0.3rem; margin-block: 0.5rem }
.sum { font-size: 1.25rem }
@media (width < 40rem) {
  .field-row { grid-template-columns: minmax(0, 1fr) }
  .working { grid-column: 1 }
  [role=tablist] { gap: 0.75rem }
}
