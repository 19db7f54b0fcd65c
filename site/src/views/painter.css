.brushes,
.pot-editor {
  display: flex;
  align-items: center;
  gap: 0.5rem;
}

.brushes {
  flex-wrap: wrap;
  justify-content: space-between;
}

.pot-editor input:not([type="color"]) {
  width: 7.5rem;
}

.lengths {
  display: flex;
  flex-wrap: wrap;
  gap: 0.375rem;
  margin: 0;
  padding: 0;
  list-style: none;
}

.lengths li {
  position: relative;
  display: flex;
  align-items: center;
  gap: 0.2rem;
  margin: 0;
  border: 1px solid var(--border);
  border-radius: 1rem;
  font-variant-numeric: tabular-nums;
}

.lengths button {
  display: grid;
  place-items: center;
  width: 1.5rem;
  height: 1.75rem;
  padding: 0;
  border-radius: 1rem;
  color: var(--muted-foreground);
  font-size: 0.75rem;
}
