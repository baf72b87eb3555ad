/* An email address wraps and is never cut short, since two may differ only at the end. */
.address { display: block; overflow-wrap: anywhere }

/* The list of students to credit. A browser that can't style it shows its own, in plain text. */
.student-field { display: grid; gap: 0.3rem; grid-template-columns: minmax(0, 1fr) }
.student-field select {
  appearance: base-select;
  align-items: center;
  overflow: clip;
  overflow-clip-margin: content-box;
  white-space: nowrap;
}
.student-field ::picker-icon, .student-field ::checkmark { display: none }
.student-field ::picker(select) {
  appearance: base-select;
  width: anchor-size(width);
  border: 1px solid var(--input);
  border-radius: var(--radius);
  background: var(--card);
  color: var(--foreground);
}
.student-field option {
  display: block;
  padding: 0.5rem 0.7rem;
  white-space: normal;
  overflow-wrap: anywhere;
}
.student-field option:checked { background: var(--muted) }
.student-field option > small { display: block }
