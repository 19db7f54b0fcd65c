.tension {
  display: grid;
  grid-template-columns: minmax(0, 1fr);
  align-items: start;
  gap: 1rem;
}

/* Her first stroke takes that note away, and a shorter page could scroll the chart from under it. */
.tension:not(:has(#following)) {
  padding-bottom: 8rem;
}

.brushing,
.note {
  grid-column: 1 / -1;
}

.tools {
  align-items: center;
}

/* The first mark changes this button's label, which mustn't move the chart from under the brush. */
.tools .end {
  width: 12.5em;
}

@media (width >= 56rem) {
  .tension {
    grid-template-columns: minmax(0, 1fr) minmax(0, 1fr);
  }
}
