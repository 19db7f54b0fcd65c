// Turns rows into SVG paths, one for each color. A stitch is one unit each way, and the first row
// is at the bottom.
import ./fold { Row }
import ./yarn { runs_of, shade_count }

// Each run of stitches is a line along the top of its row.
pub fn stitch_paths(rows: [Row]) -> List<Text> {
  var paths: List<Text> = List.filled(shade_count, "")
  for at, row in rows {
    for run in runs_of(row.left_to_right()) {
      paths[run.shade].add("M{run.from} {rows.size - 1 - at}h{run.length}")
    }
  }

  paths
}

// The yarn of each turn is a line of dots, which leads out from the end of its row.
pub fn turn_paths(rows: [Row]) -> List<Text> {
  var paths: List<Text> = List.filled(shade_count, "")
  for at, row in rows {
    for link, shade in row.turn {
      column = if row.is_leftward { -1 - link } else { row.stitches.size + link }
      paths[shade].add("M{column} {rows.size - 1 - at}h0")
    }
  }

  paths
}
