import ./helpers { shades }

test "the first row is drawn at the bottom, from the right, and turns at the left" {
  rows = [
    Row { stitches: shades("aab"), turn: shades("bc"), is_leftward: true },
    Row { stitches: shades("caa"), turn: shades("ab"), is_leftward: false },
  ]
  expect stitch_paths(rows)[..4] == ["M1 1h2M1 0h2", "M0 1h1", "M0 0h1", ""]
  expect turn_paths(rows)[..4] == ["M3 0h0", "M-1 1h0M4 0h0", "M-2 1h0", ""]
}
