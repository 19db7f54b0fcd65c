import ./helpers { spell, yarn_of }

test "rows go back and forth, and each turn uses up yarn" {
  fold = Fold { width: 12, turn: 2, rows: 3 }
  rows = Blanket { yarn: yarn_of("aabcd"), fold, start: 1 }.rows()
  expect rows.map(row => spell(row.stitches)) == ["abcdaabcdaab", "aabcdaabcdaa", "daabcdaabcda"]
  expect rows.map(row => spell(row.turn)) == ["cd", "bc", "ab"]
  expect rows.map(row => spell(row.left_to_right()))
    == ["baadcbaadcba", "aabcdaabcdaa", "adcbaadcbaad"]
}

test "unraveling a blanket gives back the yarn" (yarn: Yarn, fold: Fold, start: Cell) {
  var cell = start % yarn.cells.size
  for row in (Blanket { yarn, fold, start }).rows() {
    for shade in row.stitches + row.turn {
      expect shade == yarn.cells[cell]
      cell = if cell + 1 == yarn.cells.size { 0 } else { cell + 1 }
    }
  }
}
