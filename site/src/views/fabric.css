.stitches path {
  /* The rows overlap a little, so that no background shows between them. */
  stroke-width: 1.04;
}

.turns path {
  stroke-width: 0.85;
  stroke-linecap: round;
}

.texture {
  position: absolute;
  width: 0;
  height: 0;
}
