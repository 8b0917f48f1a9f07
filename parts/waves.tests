// Draws a row for each step, with a # where the rim fires.
fn pattern(points: Size, sparks: [Int?]) -> List<Text> {
  var cells = List.filled(points, Cell.ready), rows = List<Text>()
  for spark in sparks {
    cells = next_cells(cells, List.filled_by(points, point => spark == point))
    rows.push(cells.map(cell => if cell == :firing { "#" } else { "." }).join(""))
  }

  rows
}

test "a wave runs both ways around the rim, and ends where it meets itself" {
  expect pattern(6, [1, none, none, none, none])
    == [".#....", "#.#...", "...#.#", "....#.", "......"]
  expect pattern(5, [0, none, none, none]) == ["#....", ".#..#", "..##.", "....."]
}

test "two waves end where they meet" {
  expect pattern(9, [2, 5, none, none]) == ["..#......", ".#.#.#...", "#...#.#..", ".......##"]
}
