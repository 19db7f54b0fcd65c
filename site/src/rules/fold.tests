import ./helpers { spell, yarn_of }

test "rows go back and forth, and each turn uses up yarn" {
  fold = Fold { width: 12, turn: 2, rows: 3 }
  rows = Blanket { yarn: yarn_of("aabcd"), fold, start: 1 }.rows()
  expect rows.map(row => spell(row.stitches)) == ["abcdaabcdaab", "aabcdaabcdaa", "daabcdaabcda"]
  expect rows.map(row => spell(row.turn)) == ["cd", "bc", "ab"]
  expect rows.map(row => spell(row.left_to_right()))
    == ["baadcbaadcba", "aabcdaabcdaa", "adcbaadcbaad"]
}

test "unraveling a blanket gives back the yarn" (yarn: Yarn, fold: Fold, start: Cell) {
  var cell = start % yarn.cells.size
  for row in (Blanket { yarn, fold, start }).rows() {
    for shade in row.stitches + row.turn {
      expect shade == yarn.cells[cell]
      cell = if cell + 1 == yarn.cells.size { 0 } else { cell + 1 }
    }
  }
}

test "a color that ends with its row has no part in the turn" {
  fold = Fold { width: 12, turn: 2, rows: 3 }
  expect [(23, 26), (23, 27), (27, 30), (28, 31)].map(((from, to)) => fold.has_turn_in(from, to))
    == [false, true, true, false]
  expect not Fold { ..fold, turn: 0 }.has_turn_in(10, 15)
}
