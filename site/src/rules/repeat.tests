import ./helpers { yarn_of }

fn height(letters: Str, width: Int, turn: Int) -> Int {
  repeat_height(yarn_of(letters), Fold { width, turn, rows: 1 })
}

// A row that uses whole repeats still has to come back before it's worked the same way again.
expect height("aaabbbcccddd", 12, 0) == 2
expect height("aaabbbcccddd", 12, 1) == 12
expect height("aaabbbcccddd", 13, 2) == 4
expect height("aabbc", 12, 0) == 10
expect height("aabbcaabbc", 13, 0) == 10
expect height("aaaaaaa", 12, 1) == 2

test "no fewer rows would do" (yarn: Yarn, width: u8, turn: u8) {
  fold = Fold { width: 12 + Int(width) % 40, turn: Int(turn) % 5, rows: 240 }
  stated = repeat_height(yarn, fold)
  rows = Blanket { yarn, fold, start: 0 }.rows()
  expect rows[stated..] == rows[..240 - stated]

  // It takes a whole repeat of yarn to be sure of seeing a difference, and 48 rows hold several.
  for fewer in 1..stated { expect rows[fewer..fewer + 48] != rows[..48] }
}
