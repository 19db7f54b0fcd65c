@import "stet/look";

@palette { color: #a83556; gray: warm }

:root {
  --font-heading: "Iowan Old Style", "Palatino Linotype", Palatino, Georgia, serif;
  --radius: 0.625rem;
  --paper: light-dark(#fbf7f1, #1c1918);
  /* Yarn is shown on the same dark cloth in both themes, so that pale colors have an edge. */
  --bed: #3a3236;
}

body {
  background: var(--paper);
}

h1,
h2,
h3 {
  font-weight: 600;
  letter-spacing: 0;
}

.page {
  max-width: 90rem;
  margin-inline: auto;
  padding: 1rem clamp(1rem, 3vw, 2rem) 2rem;
}

.masthead {
  display: flex;
  flex-wrap: wrap;
  align-items: center;
  justify-content: space-between;
  gap: 0.75rem 2rem;
  margin-bottom: 1.25rem;
}
