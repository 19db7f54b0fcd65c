.tension {
  display: grid;
  grid-template-columns: minmax(0, 1fr);
  align-items: start;
  gap: 1rem;
}

.brushing,
.note {
  grid-column: 1 / -1;
}

.tools {
  align-items: center;
}

/* The first mark changes this button's label, which mustn't move the chart from under the brush. */
.tools .end {
  width: 12.5em;
}

@media (width >= 56rem) {
  .tension {
    grid-template-columns: minmax(0, 1fr) minmax(0, 1fr);
  }
}
