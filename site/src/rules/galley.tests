import ./fixtures { read_rows }

test "a box or a number is set even if no words go with it" {
  var galley = Galley(:a4)
  galley.write(" ", :body)
  galley.write(" ", :option, beside: [:tick_box(indent, 0)])
  rows = galley.rows_for(:participant)
  expect rows.size == 1 and read_rows(rows) == ["[ ]"]
}
