/* Parts that several screens use. A plot's colors say how far it has got. */
.is-unweighed { --edge: var(--input); --fill: var(--card) }
.is-submitted { --edge: light-dark(#c9940f, #c99b2e); --fill: light-dark(#fdf0c9, #40330f) }
.is-sent_back { --edge: light-dark(#cf4a35, #e07361); --fill: light-dark(#fde0da, #47201a) }
.is-approved { --edge: light-dark(#5e9c48, #6fae58); --fill: light-dark(#dff0d5, #21361a) }
.is-lost {
  --edge: var(--input);
  --fill: repeating-linear-gradient(135deg, var(--muted) 0 4px, var(--card) 4px 8px);
}

/* What the colors mean, on the field sheet and in the rows */
.legend {
  display: flex;
  flex-wrap: wrap;
  gap: 0.3rem 1.1rem;
  margin: 0;
  padding: 0;
  font-size: 0.85rem;
  color: var(--muted-foreground);
}
.legend > li { display: flex; align-items: center; gap: 0.4rem; margin: 0 }
.key {
  flex: none;
  width: 0.9rem;
  height: 0.9rem;
  border: 1px solid var(--edge);
  border-radius: 3px;
  background: var(--fill);
}

/* A row of buttons with one pressed: the layout's tools, and the field sheet's pickings */
.toolbox { display: flex; flex-wrap: wrap; gap: 0.4rem }
.toolbox > button { max-width: 100%; height: auto; white-space: normal; overflow-wrap: anywhere }
.toolbox > [aria-pressed=true] { outline: 2px solid var(--primary); outline-offset: -1px }

/* An alert that has several paragraphs */
.warnings { display: grid; gap: 0.5rem; overflow-wrap: anywhere }

/* A flag is a sentence, so unlike other badges it wraps. */
.flag { min-width: 9rem; max-width: 100%; height: auto; white-space: normal }
.flag > svg { flex: none }
