.written {
  display: grid;
  grid-template-columns: 5rem minmax(0, 1fr) auto;
  align-items: baseline;
  gap: 0 0.75rem;
  margin: 0;
  padding-block: 0.45rem;
  border-top: 1px solid var(--border);
  break-inside: avoid;
}

p {
  margin: 0;
  line-height: 1.8;
}

.count {
  margin-inline-end: 0.5rem;
  white-space: nowrap;
}

.fixed {
  padding: 0.15rem 0.4rem;
  border-radius: 1rem;
  background: light-dark(#ffe7a3, #5a4715);
  font-weight: 600;
}

.count :global(.swatch) {
  margin-inline-end: 0.25rem;
}

i,
small {
  color: var(--muted-foreground);
}

@media (width < 40rem) {
  .written {
    grid-template-columns: minmax(0, 1fr) auto;
  }

  p {
    grid-area: 2 / 1 / auto / -1;
  }
}
