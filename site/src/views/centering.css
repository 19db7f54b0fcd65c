.start {
  display: flex;
  align-items: center;
  gap: 0.25rem;
}

.start button {
  flex: none;
}

.start p {
  margin-inline-start: 0.5rem;
  font: 1.05rem var(--font-heading);
}

button[aria-pressed="true"] {
  box-shadow: inset 0 0 0 2px var(--primary-text);
}

#chain {
  margin-bottom: 0.4rem;
}

.gauge {
  align-items: center;
}
