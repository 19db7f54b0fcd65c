.preview {
  display: grid;
  grid-template: auto minmax(0, 1fr) auto / minmax(0, 1fr);
  gap: 0.75rem;
  height: min(100vw + 8rem, 44rem);
}

h2 {
  font-size: 1.6rem;
}

.bed {
  position: relative;
  overflow: hidden;
  border-radius: 1rem;
  background: var(--bed);
}

/* The zoom buttons lie over the blanket, which mustn't show through them. */
.bed :global(button:is(:disabled, [aria-disabled="true"])) {
  color: color-mix(in srgb, var(--foreground) 35%, transparent);
  opacity: 1;
}

#blanket {
  display: block;
  width: 100%;
  height: 100%;
}

.middle {
  fill: #fff9;
}

.join {
  fill: transparent;
  filter: drop-shadow(0 0 0.2px white) drop-shadow(0 0 0.2px white);
  stroke: #1c1918;
  stroke-width: 3px;
  vector-effect: non-scaling-stroke;
}

.figures {
  display: flex;
  flex-wrap: wrap;
  justify-content: space-between;
  gap: 0.5rem 1.5rem;
  margin: 0;
}

dt,
small {
  color: var(--muted-foreground);
  font: 0.8125rem var(--font-sans);
}

dd {
  margin: 0;
  font: 1.25rem var(--font-heading);
}

@media (width < 30rem) {
  .figures {
    gap: 0.5rem;
  }

  dd {
    font-size: 1.1rem;
  }

  small {
    display: block;
  }
}

@media (width >= 56rem) {
  .preview {
    position: sticky;
    top: 1rem;
    grid-area: 1 / 2 / span 5;
    height: calc(100dvh - 7rem);
    min-height: 30rem;
  }
}
