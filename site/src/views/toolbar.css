.toolbar {
  --gap: 0.25rem;
}

.sample {
  display: flex;
  width: 4.5rem;
}

.sample :global(.swatch) {
  margin-inline-end: -0.3rem;
}
