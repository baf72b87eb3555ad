/* The list of trials */
.trial-cards {
  display: grid;
  gap: 1rem;
  grid-template-columns: repeat(auto-fill, minmax(min(20rem, 100%), 1fr));
}
.trial-card {
  position: relative;
  display: flex;
  flex-direction: column;
  gap: 0.9rem;
  overflow: hidden;
  padding-top: 0;
}
.trial-card:hover { border-color: var(--primary) }
.trial-card h2 { margin: 0; font: 700 1.3rem / 1.25 var(--font-heading) }
.trial-card h2 a { color: inherit; text-decoration: none; overflow-wrap: anywhere }
.trial-card h2 a::after { content: ""; position: absolute; inset: 0 }
.trial-card p { margin: 0 }
.trial-card > .progress { margin-top: auto }
.seedbed {
  display: flex;
  align-items: end;
  justify-content: space-around;
  height: 4.2rem;
  margin-inline: -1.5rem;
  padding-inline: 1rem;
  border-bottom: 6px solid light-dark(#8a7259, #6b5b49);
  background: light-dark(#eef5e6, #1f2b19);
  color: var(--ahead);
}
.seedbed > svg { width: 2rem; height: 2rem; margin-bottom: -4px }
.seedbed > :nth-child(3n + 1) { width: 1.6rem; height: 1.6rem; color: light-dark(#8a7259, #9c8569) }
.seedbed.planning > svg { width: 1.1rem; height: 1.1rem; margin-bottom: 0 }

/* A trial's heading */
.trial-heading h1 { overflow-wrap: anywhere }
.trial-heading > .progress:not(:last-child) { margin-inline-end: 1rem }
.progress { display: grid; gap: 0.3rem; min-width: 15rem }
.progress > div {
  display: flex;
  height: 6px;
  overflow: hidden;
  border-radius: 3px;
  background: var(--border);
}
.progress span { background: var(--edge) }
.section { gap: 1.5rem; grid-template-columns: minmax(0, 1fr) }
.section td dialog { text-align: start }
.variety-buttons { display: inline-flex; gap: 0.25rem }
.refusal { max-width: 40rem; margin: 2rem auto }
.refusal h1 { font-size: 1.3rem }
