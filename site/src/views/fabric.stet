// Draws rows of crochet inside an <svg>, with one unit to a stitch.
import ../rules/fold { Row }
import ../rules/palette { Palette }
import ../rules/paths { stitch_paths, turn_paths }

// The stitches and the turns, with the texture of crochet over them.
pub view Fabric(rows: [Row], palette: Palette) {
  <Stitches rows={rows} palette={palette}/>
  <g class="turns" transform="translate(0.5 0.5)">
    <Paths paths={turn_paths(rows)} palette={palette}/>
  </g>
  <rect width={rows.first()?.stitches.size else 0} height={rows.size} fill="url(#crochet)"/>
}

pub view Stitches(rows: [Row], palette: Palette) {
  <g class="stitches" transform="translate(0 0.5)">
    <Paths paths={stitch_paths(rows)} palette={palette}/>
  </g>
}

pub view Paths(paths: [Text], palette: Palette) {
  for shade, path in paths key shade {
    dye = palette.dyes[shade]
    <path d={path} stroke="rgb({dye.red} {dye.green} {dye.blue})"/>
  }
}

// The page draws this once, and every Fabric refers to it.
pub view CrochetTexture() {
  <svg class="texture" aria-hidden="true">
    <pattern id="crochet" width="1" height="1" patternUnits="userSpaceOnUse">
      <path
        fill="#2a1410"
        fill-opacity="0.2"
        fill-rule="evenodd"
        d="M0 0H1V1H0ZM.05 .03Q.4 0 .48 .38V.98Q-.02 .8 .05 .03ZM.95 .03Q.6 0 .52 .38V.98Q1.02 .8 .95 .03Z"
      />
      <path
        fill="white"
        fill-opacity="0.2"
        d="M.14 .14Q.36 .2 .38 .68Q.14 .5 .14 .14ZM.86 .14Q.64 .2 .62 .68Q.86 .5 .86 .14Z"
      />
    </pattern>
  </svg>
}
