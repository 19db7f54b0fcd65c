.pattern {
  max-width: 64rem;
  margin-inline: auto;
}

/* The whole list shows, since paper can't scroll. */
.pattern :global(ol#joins) {
  max-height: none;
  overflow-y: visible;
}

#one-repeat {
  width: 100%;
  height: auto;
  max-height: 22rem;
  border-radius: var(--radius);
  background: var(--bed);
}

@media print {
  .pattern {
    display: block;
    padding: 0;
    border: 0;
  }

  #directions {
    margin-bottom: 0.75rem;
  }

  #one-repeat {
    margin-block: 1rem;
    background: none;
  }
}
