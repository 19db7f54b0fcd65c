.pots {
  display: flex;
  flex-wrap: wrap;
}

.pot {
  width: auto;
  min-width: 0;
  min-height: 0;
  padding: 3px;
  border: 2px solid transparent;
  border-radius: 50%;
  line-height: 0;
}

.pot[aria-pressed="true"] {
  border-color: var(--foreground);
}

/* Two bands of lines at different angles look like a wound ball of yarn. */
.ball {
  width: 1.75rem;
  height: 1.75rem;
  background-image:
    radial-gradient(circle at 32% 28%, #fff5, #0000 45%, #0002),
    repeating-radial-gradient(circle at -20% 110%, #0000 0 2.5px, #0002 2.5px 3.5px);
}

.eraser {
  display: grid;
  place-items: center;
  width: 1.75rem;
  height: 1.75rem;
  font-size: 1.1rem;
}
