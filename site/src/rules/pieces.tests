fn column_of(heights: [Int], follows: [Int] = [], stands_alone: Bool = false) -> Column {
  rows = List.filled_by(heights.size, i => Row {
    holder: :custodian(1),
    height: heights[i],
    leads: not follows.has(i),
  })

  Column { holder: :custodian(1), rows, stands_alone, head_room: 27 }
}

// For each piece, the number of rows on its front and its back, and its height.
fn shapes(column: Column, sides: Sides = :long_edge) -> List<(Int, Int, Int)> {
  if not column.is_unmixed() { panic("the column has several holders") }
  pieces_of(column, 0, :a4, sides).map(it => (Int(it.front.size), Int(it.back.size), it.height))
}

test "a short part is shared between two sides, to take less of the sheet" {
  expect shapes(column_of([20, 20, 30])) == [(2, 1, 40 + 39)]
  expect shapes(column_of([20, 20, 30]), sides: :fronts_only) == [(3, 0, 70 + 39)]
}

test "the paper isn't turned over in the middle of a question" {
  expect shapes(column_of([20, 20, 30], follows: [2])) == [(1, 2, 50 + 39)]
  expect shapes(column_of([100, 100, 100], follows: [2], stands_alone: true)) == [(1, 2, 297)]
}

test "a question that's longer than a page is split" {
  expect shapes(column_of([100, 100, 100], follows: [1, 2])) == [(2, 1, 200 + 39)]
}

test "a long part runs on to another sheet" {
  expect shapes(column_of([100, 100, 58, 100, 100, 59])) == [(3, 2, 297), (1, 0, 59 + 39)]
}
