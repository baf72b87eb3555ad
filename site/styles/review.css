/* The review */
.reading { display: flex; flex-wrap: wrap; align-items: center; gap: 0.2rem 0.5rem }
.review .wrap { overflow-wrap: anywhere }
.notes { display: grid; gap: 0.4rem }
.notes > p { margin: 0 }

/* A tablet hasn't room for the columns, so the table is kept narrow enough to become cards. */
@media (width < 68rem) {
  .section:has(.review) { max-width: 40rem }
}
