.diamonds {
  color: var(--primary-text);
}

.stripes {
  color: light-dark(#1f7f8c, #62c6d2);
}

.scatter {
  color: light-dark(#c3b9b0, #6b625d);
}

.key {
  display: inline-block;
  width: 0.25rem;
  height: 0.9rem;
  border-radius: 1px;
  background: currentColor;
}

.ruler {
  display: flex;
  flex-wrap: wrap;
  align-items: center;
  gap: 0.5rem 1rem;
}

.slider {
  display: grid;
  flex: 1 1 16rem;
}

/* The ticks are inset by half the slider's thumb, so that it stops under each one. */
.slider svg {
  width: calc(100% - 1rem);
  height: 1.25rem;
  margin-inline: 0.5rem;
  overflow: visible;
  stroke-width: 0.7;
}

.slider path {
  stroke: currentColor;
}

.slider input {
  width: 100%;
  margin: 0;
}

.shelf {
  display: grid;
  grid-template-columns: repeat(5, minmax(0, 1fr));
  gap: 0.25rem;
  margin: 0;
  padding: 0;
  list-style: none;
}

.shelf li {
  margin: 0;
}

.thumbnail {
  display: grid;
  gap: 0.2rem;
  width: 100%;
  padding: 0.25rem;
  border: 2px solid transparent;
  border-radius: 0.6rem;
  font-variant-numeric: tabular-nums;
}

.thumbnail[aria-pressed="true"] {
  border-color: var(--primary-text);
  font-weight: 600;
}

.thumbnail > svg {
  width: 100%;
  height: auto;
  aspect-ratio: 1;
}

.thumbnail span {
  display: flex;
  align-items: center;
  justify-content: center;
  gap: 0.3rem;
}

.below {
  display: flex;
  flex-wrap: wrap;
  align-items: center;
  justify-content: space-between;
  gap: 0.5rem;
  margin-top: 0.5rem;
}
