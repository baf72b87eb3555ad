@import "stet/look";

@palette { color: #3d7a2a; gray: warm }

:root {
  --font-heading: "Iowan Old Style", "Palatino Linotype", Palatino, Charter, Georgia, serif;
}

/* The list of trials */
.trial-cards { display: grid; gap: 1rem; grid-template-columns: repeat(auto-fill, minmax(min(20rem, 100%), 1fr)) }
.trial-card { position: relative; display: flex; flex-direction: column; gap: 0.9rem; overflow: hidden; padding-top: 0 }
.trial-card:hover { border-color: var(--primary) }
.trial-card h2 { margin: 0; font: 700 1.3rem / 1.25 var(--font-heading) }
.trial-card h2 a { color: inherit; text-decoration: none; overflow-wrap: anywhere }
.trial-card h2 a::after { content: ""; position: absolute; inset: 0 }
.trial-card p { margin: 0 }
.trial-card > .progress { margin-top: auto }
.seedbed { display: flex; align-items: end; justify-content: space-around; height: 4.2rem; margin-inline: -1.5rem; padding-inline: 1rem; border-bottom: 6px solid light-dark(#8a7259, #6b5b49); background: light-dark(#eef5e6, #1f2b19); color: var(--ahead) }
.seedbed > svg { width: 2rem; height: 2rem; margin-bottom: -4px }
.seedbed > :nth-child(3n + 1) { width: 1.6rem; height: 1.6rem; color: light-dark(#8a7259, #9c8569) }
.seedbed.planning > svg { width: 1.1rem; height: 1.1rem; margin-bottom: 0 }

/* A trial's heading */
.trial-heading h1 { overflow-wrap: anywhere }
.trial-heading > .progress:not(:last-child) { margin-inline-end: 1rem }
.progress { display: grid; gap: 0.3rem; min-width: 15rem }
.progress > div { display: flex; height: 6px; overflow: hidden; border-radius: 3px; background: var(--border) }
.progress span { background: var(--edge) }
.section { gap: 1.5rem; grid-template-columns: minmax(0, 1fr) }
.refusal { max-width: 40rem; margin: 2rem auto }
.refusal h1 { font-size: 1.3rem }

/* Rows of plots. A variety's colors follow from its --hue, and the standard's are those of soil. */
.swatch, .plot {
  --ink: light-dark(oklch(0.56 0.13 var(--hue)), oklch(0.74 0.12 var(--hue)));
  --wash: light-dark(oklch(0.95 0.035 var(--hue)), oklch(0.3 0.04 var(--hue)));
}
.standard { --ink: light-dark(#5c4a39, #b9a48d); --wash: light-dark(#e4d9ca, #453a2f) }
.swatch { display: inline-block; flex: none; width: 0.75rem; height: 0.75rem; border-radius: 50%; background: var(--ink) }
.swatch.standard { border-radius: 2px }
.field { display: grid; gap: 0.75rem; grid-template-columns: minmax(0, 1fr) }
.field-row { display: grid; grid-template-columns: 3.5rem minmax(0, 1fr); align-items: center }
.field-row > h3 { font: 600 0.8rem var(--font-sans); color: var(--muted-foreground) }
.plots { display: flex; gap: 4px; align-items: center; overflow-x: auto; padding: 4px }
.plots > .icon { flex: none }
.plot { display: grid; grid-template-columns: minmax(0, 1fr); flex: 0 0 clamp(4.3rem, 100% / var(--longest) - 4px, 7rem); align-self: stretch; align-content: start; justify-items: center; gap: 2px; min-width: 0; padding: 0.4rem 0; border-radius: 6px; text-align: center }
.plot:disabled { opacity: 1; cursor: default }
.plot-number { font-size: 0.75rem; font-variant-numeric: tabular-nums; color: var(--muted-foreground) }
.plot-name { display: -webkit-box; -webkit-box-orient: vertical; -webkit-line-clamp: 2; max-width: 100%; min-height: 2.3em; overflow: hidden; overflow-wrap: normal; text-overflow: ellipsis; font-size: 0.72rem; font-weight: 600; line-height: 1.15 }

/* The layout */
.toolbox { display: flex; flex-wrap: wrap; gap: 0.4rem }
.toolbox > [aria-pressed=true] { outline: 2px solid var(--primary); outline-offset: -1px }
.planted { background: var(--wash); box-shadow: inset 0 -4px var(--ink) }
.planted .plot-number { color: inherit }
.planted:enabled:hover { outline: 2px solid var(--ink) }
.stranded { outline: 2px dashed var(--destructive) }

/* The field sheet. A plot's colors say how far it has got. */
.is-unweighed { --edge: var(--input); --fill: var(--card) }
.is-submitted { --edge: light-dark(#c9940f, #c99b2e); --fill: light-dark(#fdf0c9, #40330f) }
.is-sent_back { --edge: light-dark(#cf4a35, #e07361); --fill: light-dark(#fde0da, #47201a) }
.is-approved { --edge: light-dark(#5e9c48, #6fae58); --fill: light-dark(#dff0d5, #21361a) }
.is-lost { --edge: var(--input); --fill: repeating-linear-gradient(135deg, var(--muted) 0 4px, var(--card) 4px 8px) }
.legend { display: flex; flex-wrap: wrap; gap: 0.3rem 1.1rem; margin: 0; padding: 0; font-size: 0.85rem; color: var(--muted-foreground) }
.legend > li { display: flex; align-items: center; gap: 0.4rem; margin: 0 }
.key { flex: none; width: 0.9rem; height: 0.9rem; border: 1px solid var(--edge); border-radius: 3px; background: var(--fill) }
.sheet { display: grid; gap: 1.5rem 2rem; align-items: start }
.sheet-row > h3 { margin-block-end: 0.4rem; font: 600 0.8rem var(--font-sans); color: var(--muted-foreground) }
.sheet-row > div { display: grid; gap: 5px; grid-template-columns: repeat(auto-fill, minmax(4.9rem, 1fr)) }
.stake { display: grid; justify-items: center; gap: 0; padding: 0.45rem 0.1rem; border: 1px solid var(--edge); border-radius: 6px; background: var(--fill); font-variant-numeric: tabular-nums }
.stake > span { display: flex; align-items: center; gap: 2px; font-size: 0.75rem; white-space: nowrap }
.stake svg { width: 0.8rem; height: 0.8rem }
.stake[aria-pressed=true] { outline: 3px solid var(--foreground); outline-offset: -1px }
.plot-panel { gap: 0.9rem }
.plot-panel form { gap: 0.9rem }
.plot-panel > .row:first-child { justify-content: space-between }
.plot-panel > .row > h2 { margin: 0; font-size: 2rem; outline: none; scroll-margin-top: 6rem }
.plot-panel .segmented, .plot-panel form > button { width: 100% }
.plot-panel .segmented > button { flex: 1 }
.plot-panel form > button { min-height: 2.9rem }
.scale { height: 3.4rem; font-size: 1.8rem; font-variant-numeric: tabular-nums; scroll-margin-top: 14rem }
.history { display: grid; gap: 0.6rem; margin: 0; padding: 1rem 0 0; border-top: 1px solid var(--border); list-style: none; overflow-wrap: anywhere }
.history > li { display: grid; margin: 0 }
.history p { margin: 0 }
@media (width >= 52rem) {
  .sheet { grid-template-columns: 21rem minmax(0, 1fr) }
  .plot-panel { position: sticky; top: 4.5rem }
}

/* The review */
.reading { display: flex; flex-wrap: wrap; align-items: center; gap: 0.2rem 0.5rem }

/* The ranking */
:root { --ahead: light-dark(#2f7a1f, #7cc566); --behind: light-dark(#b5471f, #f0946f) }
.gain { font-variant-numeric: tabular-nums; white-space: nowrap }
.ahead { color: var(--ahead) }
.behind { color: var(--behind) }
.headlines { display: flex; flex-wrap: wrap; gap: 0.75rem; margin: 0 }
.headlines > .card { flex: 1 1 15rem; padding-block: 1rem }
.headlines dt { display: flex; align-items: center; gap: 0.4rem; font-size: 0.85rem; color: var(--muted-foreground) }
.headlines dd { margin: 0; color: var(--muted-foreground) }
.headlines dt + dd { font: 700 1.7rem / 1.3 var(--font-heading); color: var(--foreground); overflow-wrap: anywhere }
.headlines > .leader { border-color: transparent; background: light-dark(#2c561f, #28451d) }
.headlines > .leader > * { color: #d9ebcf }
.headlines > .leader > dt + dd { color: white }
.rank { display: inline-grid; place-items: center; width: 1.7rem; height: 1.7rem; border-radius: 50%; background: var(--muted); font-weight: 650 }
.rank.first { background: #f0c64b; color: #3a2c00 }
.ranking a { font-weight: 600 }
.ranking tr:has(.mine) { --row-background: color-mix(in srgb, var(--primary) 9%, var(--background)) }
.mine { margin-inline-start: 0.5rem }
.spread { position: relative; height: 1.5rem; min-width: 9rem; background: linear-gradient(var(--input) 0 0) center / 1px 100% no-repeat, linear-gradient(var(--border) 0 0) center / 100% 1px no-repeat }
.spread > span { position: absolute; top: 50%; translate: -50% -50% }
.spread > .dot { width: 11px; height: 11px; border-radius: 50%; background: currentColor; opacity: 0.6 }
.spread > .middle { width: 3px; height: 100%; border-radius: 2px; background: var(--foreground) }
.footnote { max-width: 48rem; font-size: 0.9rem }

/* The rows, drawn as bars */
.variety-choice { width: auto; max-width: 100% }
.track { position: relative; width: 100%; height: 6rem; border-bottom: 2px solid light-dark(#a08b72, #6b5b49) }
.track > span { position: absolute; inset: auto 14% 0 }
.track.is-lost { border-radius: 4px 4px 0 0; background: var(--fill) }
.track.is-pending { border: 1px dashed var(--input); border-radius: 4px 4px 0 0 }
.plot:has(.track) { gap: 0; padding: 0.3rem 0 }
.plot:has(.track):hover { background: var(--muted) }
.plot.standard:has(.track) .plot-name { font-weight: 400; color: var(--muted-foreground) }
.track + .plot-number { margin-top: 0.2rem }
.bar-standard { background: light-dark(#8a7259, #9c8569) }
.bar-variety { background: light-dark(#c9dfb9, #3d5533) }
.bar-ahead { background: var(--ahead) }
.bar-behind { background: repeating-linear-gradient(135deg, var(--behind) 0 1.5px, transparent 1.5px 4px) }
.track > .bar-baseline { inset-inline: -2px; border-top: 1.5px solid var(--foreground) }
.key.bar-baseline { height: 0; border-top: 2px solid var(--foreground); border-radius: 0 }
.caption { font-size: 0.78rem; font-variant-numeric: tabular-nums; color: var(--muted-foreground) }
.faded { opacity: 0.25 }
.plot[aria-pressed=true] { opacity: 1; outline: 2px solid var(--foreground) }
.compared { outline: 2px dashed var(--ink) }
.working { grid-column: 2; display: grid; gap: 0.3rem; margin-block: 0.5rem }
.sum { font-size: 1.25rem }
@media (width < 40rem) {
  .field-row { grid-template-columns: minmax(0, 1fr) }
  .working { grid-column: 1 }
  [role=tablist] { gap: 0.75rem }
}

/* Signing in */
.doorway { display: grid; gap: 2rem 4rem; grid-template-columns: repeat(auto-fit, minmax(min(19rem, 100%), 1fr)); place-content: center; align-items: center; max-width: 58rem; min-height: 100dvh; margin-inline: auto; padding: 1.5rem }
.doorway > :first-child > svg { width: 3.5rem; height: 3.5rem; color: var(--primary-text) }
.doorway > :first-child > h1 { font-size: 2.6rem; line-height: 1.1 }
.doorway > :first-child > p { font-size: 1.15rem; color: var(--muted-foreground) }
.sign-in { width: 100%; max-width: 24rem; margin-inline: auto }
.signed-out { visibility: hidden }
.sign-in-again { width: 26rem; border: 0; background: none; box-shadow: none }
.sign-in-again[open] { display: grid; gap: 1rem }
.sign-in-again > .row { order: -1 }
.sign-in-again::backdrop { background: var(--background) }
fieldset[name=code] { display: contents }
