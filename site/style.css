@import "stet/look";

@palette { color: #a83556; gray: warm }

:root {
  --font-heading: "Iowan Old Style", "Palatino Linotype", Palatino, Georgia, serif;
  --radius: 0.625rem;
  --paper: light-dark(#fbf7f1, #1c1918);
  /* Yarn is shown on the same dark cloth in both themes, so that pale colors have an edge. */
  --bed: #3a3236;
  /* A stroke can lengthen the page, and a scroll bar mustn't then move what's being painted. */
  scrollbar-gutter: stable;
}

:root,
body {
  background: var(--paper);
}

h1,
h2,
h3 {
  font-family: var(--font-heading);
  font-weight: 600;
  letter-spacing: 0;
}

.page {
  max-width: 90rem;
  margin-inline: auto;
  padding: 1rem clamp(1rem, 3vw, 2rem) 2rem;
}

.masthead {
  display: flex;
  flex-wrap: wrap;
  align-items: center;
  justify-content: space-between;
  gap: 0.75rem 2rem;
  margin-bottom: 1.25rem;
}

.masthead [role="tab"] {
  font-size: 1rem;
}

.planner {
  display: grid;
  grid-template-columns: minmax(0, 1fr);
  align-items: start;
  gap: 1rem 2rem;
  counter-reset: step;
}

@media (width >= 56rem) {
  .planner {
    grid-template: auto auto auto auto 1fr / minmax(0, 1fr) minmax(0, 1fr);
  }
}

.step {
  --gap: 0.75rem;
  padding: 1.25rem;
  border: 1px solid var(--border);
}

.step > header {
  margin: 0;
  display: flex;
  flex-wrap: wrap;
  align-items: center;
  justify-content: space-between;
  gap: 0.5rem 1rem;
}

.step h2 {
  display: flex;
  align-items: center;
  gap: 0.6rem;
  font-size: 1.3rem;
}

.planner .step h2::before {
  display: grid;
  place-items: center;
  width: 1.6rem;
  height: 1.6rem;
  border-radius: 50%;
  background: var(--primary);
  color: var(--primary-foreground);
  font: 600 0.85rem var(--font-sans);
  content: counter(step) / "";
  counter-increment: step;
}

.hint {
  color: var(--muted-foreground);
}

.note {
  padding: 0.6rem 0.8rem;
  border-radius: var(--radius);
  background: light-dark(#fdf1d7, #3b3120);
}

label.inline {
  display: flex;
  align-items: center;
  gap: 0.5rem;
  font-weight: normal;
}

label.inline input[type="number"] {
  width: 4.5rem;
}

.fields {
  gap: 0.5rem 1.5rem;
}

.fields label.inline input[type="number"] {
  width: 5.25rem;
}

.swatch {
  display: inline-block;
  flex: none;
  width: 0.9em;
  height: 0.9em;
  border-radius: 50%;
  box-shadow: inset 0 0 0 1px #0003;
  vertical-align: -0.1em;
  print-color-adjust: exact;
}

.lede {
  font: 1.15rem var(--font-heading);
}

ol.changes {
  max-height: 14rem;
  overflow-y: auto;
}

.changes li {
  display: flex;
  align-items: baseline;
  gap: 0.5rem;
  margin-block: 0.25rem;
}

ol.changes,
ol.rows {
  margin: 0;
  padding: 0;
  list-style: none;
}

@media (width < 40rem) {
  .masthead {
    gap: 0.5rem;
  }

  .masthead p {
    display: none;
  }

  .masthead [role="tablist"] {
    order: 1;
    width: 100%;
  }

  .step {
    padding: 1rem;
  }
}

@media print {
  :root,
  body {
    background: none;
  }

  .page .screen-only {
    display: none;
  }
}
