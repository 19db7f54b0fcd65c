.outlooks {
  display: grid;
  grid-template-columns: repeat(auto-fit, minmax(15rem, 1fr));
  gap: 0.75rem;
}

figure {
  margin: 0;
}

svg {
  display: block;
  width: 100%;
  height: auto;
  max-height: 18rem;
  border-radius: 0.4rem;
  background: var(--bed);
}

figcaption {
  margin-top: 0.25rem;
  text-align: center;
}

.hook {
  filter: drop-shadow(0 0 0.15px white);
  stroke: #1c1918;
  stroke-width: 0.4;
  stroke-dasharray: 1.5 1;
}
