#strand {
  display: grid;
  grid-template-columns: repeat(15, 1fr);
  /* A finger paints along the yarn, and still scrolls the page up and down. */
  touch-action: pan-y;
  user-select: none;
}

.cell {
  position: relative;
  min-width: 0;
  height: 2rem;
  min-height: 0;
  margin: 0.25rem 1px;
  padding: 0;
  border-radius: 0.5rem;
  background-image:
    linear-gradient(#fff4, #0000 40%, #0002),
    repeating-linear-gradient(120deg, #0000 0 6px, #0002 7px, #fff3 8px);
  box-shadow: inset 0 0 0 1px #0002;
  cursor: crosshair;
}

.cell.first::after {
  position: absolute;
  inset: 50% 50% auto auto;
  padding: 0 0.2rem;
  border-radius: 0.25rem;
  background: var(--foreground);
  color: var(--background);
  font-size: 0.625rem;
  line-height: 1.3;
  translate: 50% -50%;
  z-index: 1;
  content: "start";
}
