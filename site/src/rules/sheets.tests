import ./paper { RowHeight }

fn column(custodian: Int, heights: [RowHeight], stands_alone: Bool = false) -> Column {
  rows = heights.map(height => Row { holder: :custodian(custodian), height })
  Column { holder: :custodian(custodian), rows, stands_alone, head_room: 27 }
}

fn sheets_for(columns: [Column], sides: Sides = :long_edge, paper: Paper = :a4) -> List<Sheet> {
  if not columns.all(it => it.is_unmixed()) { panic("a column has several holders") }
  lay_out(columns, paper, sides)
}

fn tops(faces: [Face]) -> List<Int> { faces.map(face => face.top) }

test "parts share a sheet while they fit, and one that stands alone never does" {
  sheets = sheets_for([
    column(1, [10], stands_alone: true),
    column(2, [100]),
    column(3, [80]),
    column(4, [1]),
  ])
  expect sheets.map(sheet => tops(sheet.faces(:front, :long_edge))) == [[0], [0, 139], [0]]
}

test "spare room saves turning a piece over" {
  sheet = sheets_for([column(1, [30, 30]), column(2, [100, 100])])[0]
  expect sheet.strips.map(strip => strip.piece.back.size) == [0, 1]
  expect sheet.strips.map(strip => strip.bottom()) == [99, 297]
}

test "backs that are flipped on the short edge are drawn from the bottom up" {
  sheet = sheets_for([column(1, [70, 70]), column(2, [100, 100])], sides: :short_edge)[0]
  expect tops(sheet.faces(:front, :short_edge)) == [0, 109]
  expect tops(sheet.faces(:back, :short_edge)) == [188, 0]
}

test "the light shows where a printer that flips the wrong way would mix two parts" {
  sheet = sheets_for([column(1, [70, 70]), column(2, [100, 100])])[0]
  expect sheet.clashes(:long_edge, :short_edge)
    == [Span { top: 0, bottom: 109 }, Span { top: 188, bottom: 297 }]
}

test "every sheet is filled to its edge, and is safe when it's printed as it was laid out" (
  parts: List<List<RowHeight>>,
  paper: Paper,
  sides: Sides,
) {
  columns = List.filled_by(parts.size, i => column(i, parts[i]))
  for sheet in sheets_for(columns, sides: sides, paper: paper) {
    expect sheet.strips.sum(strip => strip.piece.height) == paper.height
    expect sheet.clashes(sides, sides.flip).is_empty()
    if sides is :fronts_only { expect sheet.clashes(sides, :short_edge).is_empty() }
  }
}
