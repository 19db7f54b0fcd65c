.pattern {
  max-width: 64rem;
  margin-inline: auto;
}

#one-repeat {
  width: 100%;
  height: auto;
  max-height: 22rem;
  border-radius: var(--radius);
  background: var(--bed);
}

@media print {
  .pattern {
    display: block;
    padding: 0;
    border: 0;
  }

  #one-repeat {
    margin-block: 1rem;
    background: none;
  }
}
