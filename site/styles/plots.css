/* Rows of plots. A variety's colors follow from its --hue, and the standard's are those of soil. */
.swatch, .plot {
  --ink: light-dark(oklch(0.56 0.13 var(--hue)), oklch(0.74 0.12 var(--hue)));
  --wash: light-dark(oklch(0.95 0.035 var(--hue)), oklch(0.3 0.04 var(--hue)));
}
.standard { --ink: light-dark(#5c4a39, #b9a48d); --wash: light-dark(#e4d9ca, #453a2f) }
.swatch {
  display: inline-block;
  flex: none;
  width: 0.75rem;
  height: 0.75rem;
  border-radius: 50%;
  background: var(--ink);
}
.swatch.standard { border-radius: 2px }
.field { --least-plot: 4.3rem; display: grid; gap: 0.75rem; grid-template-columns: minmax(0, 1fr) }
.field-row { display: grid; grid-template-columns: 3.5rem minmax(0, 1fr); align-items: center }
.field-row > h3 { font: 600 0.8rem var(--font-sans); color: var(--muted-foreground) }
.plots { display: flex; gap: 4px; align-items: center; overflow-x: auto; padding: 4px }
.plots > .icon { flex: none }
.scroll-hint { grid-column: -2; container-type: inline-size }
.scroll-hint > small {
  /* A last plot that's only clipped by 1rem can still be read. */
  --hidden-width: calc(var(--places) * (var(--least-plot) + 4px) - 100cqi - 1rem);
  display: flex;
  align-items: center;
  justify-content: end;
  gap: 0.3rem;
  height: clamp(0px, 1000 * var(--hidden-width), 1.5rem);
  overflow: hidden;
  font-weight: 600;
}
.plot {
  display: grid;
  grid-template-columns: minmax(0, 1fr);
  flex: 0 0 clamp(var(--least-plot), 100% / var(--longest) - 4px, 7rem);
  align-self: stretch;
  align-content: start;
  justify-items: center;
  gap: 2px;
  min-width: 0;
  padding: 0.4rem 0;
  border-radius: 6px;
  text-align: center;
}
.plot[aria-disabled=true] { opacity: 1; cursor: default }
.plot-number {
  font-size: 0.75rem;
  font-variant-numeric: tabular-nums;
  color: var(--muted-foreground);
}
.plot-name {
  max-width: 100%;
  min-height: 2.3em;
  padding-inline: 2px;
  overflow-wrap: anywhere;
  font-size: 0.72rem;
  font-weight: 600;
  line-height: 1.15;
}

/* Paper can't scroll. An upright sheet holds 13 plots to a line, and a longer row goes on below. */
@media print {
  .field { --least-plot: 3rem }
  .field .field-row { grid-template-columns: minmax(0, 1fr) }
  .field .working { grid-column: 1 }
  .plots { flex-wrap: wrap; overflow: visible; print-color-adjust: exact }
  .plot { break-inside: avoid }
  .plot .plot-name, .plot .caption { padding-inline: 0; font-size: 0.62rem }
  .plot .gain { white-space: normal }
  .scroll-hint { display: none }
}

/* The layout */
.planted { background: var(--wash); box-shadow: inset 0 -4px var(--ink) }
.planted .plot-number { color: inherit }
.planted:not([aria-disabled=true]):hover { outline: 2px solid var(--ink) }
.stranded { outline: 2px dashed var(--destructive) }
