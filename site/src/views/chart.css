.scroller {
  --stitch: 11px;
  max-height: 24rem;
  overflow: auto;
  padding-block: 0.75rem;
  border-radius: var(--radius);
  background: var(--bed);
}

@media (pointer: coarse) {
  .scroller {
    --stitch: 20px;
  }
}

#chart {
  display: block;
  width: clamp(var(--stitches) * var(--stitch), 100%, var(--stitches) * 24px);
  max-width: none;
  height: auto;
  margin-inline: auto;
  overflow: visible;
  cursor: crosshair;
  user-select: none;
}

.planned {
  stroke-width: 0.2;
}

.grid {
  stroke: #2a141080;
  stroke-width: 0.07;
}

text {
  dominant-baseline: central;
  font-size: 0.95px;
}

.row-number {
  fill: #fffb;
  text-anchor: end;
}

.lead {
  fill: #ffd479;
}

.marks {
  filter: drop-shadow(0 0 0.08px white);
  stroke: #1c1918;
  stroke-width: 0.42;
  stroke-linecap: round;
}

circle,
#cursor {
  fill: none;
  filter: drop-shadow(0 0 0.1px black);
  stroke-width: 0.22;
}

#first-slip {
  scroll-margin: 3rem;
}

#cursor {
  stroke: white;
}

.slip {
  stroke: #ffc53d;
}

.stray {
  stroke: #ff5c5c;
  stroke-dasharray: 0.45 0.3;
}
