.toolbar {
  --gap: 0.25rem;
}

/* The swatches overlap, and more so where a yarn has many, to stay clear of its name. */
.swatches {
  display: grid;
  grid-auto-flow: column;
  grid-auto-columns: minmax(0, calc(0.9em - 0.3rem));
  flex: none;
  width: 5rem;
  padding-inline-end: 0.9em;
}
