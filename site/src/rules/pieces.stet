// Divides a part's rows among pieces of paper, each with a front and a back. A piece is as wide as
// the sheet, so one straight cut takes it off.
import ./paper {
  Holder, Paper, Row, Sides, reminder_height, reminder_room, side_height, tallest_row,
}

// The room above a face's rows, for its label and its code, and below them. Each includes a margin
// for a printer that's a little off, or a cut that wanders.
pub const least_head_room = 27
pub const foot_room = 12

// A long label needs more.
pub type HeadRoom = Int where least_head_room <= it <= 120

// All that's printed for one part. One that `stands_alone` shares no sheet with another.
pub data Column { holder: Holder, rows: List<Row>, stands_alone: Bool, head_room: HeadRoom }

// `column` is the index of the column that it's from.
pub type Piece {
  pub readonly column: Int,
  pub readonly holder: Holder,
  pub readonly front: List<Row>,
  pub readonly back: List<Row>,
  pub readonly head_room: HeadRoom,
  pub readonly height: Int,
}
  // Both sides are for one holder, and neither runs over the piece's edge.
  claim every row in @front + @back { row.holder == @holder }
  claim 0 <= side_height(@front) <= @height - @head_room - foot_room
  claim 0 <= side_height(@back) <= @height - @head_room - foot_room

pub fn Column.is_unmixed(self) -> Bool { @rows.all(row => row.holder == @holder) }

pub spec fn Piece.rows(self) -> [Row] { @front + @back }

// This piece's rows, if it's from that column.
pub spec fn Piece.rows_from(self, column: Int) -> [Row] {
  if @column == column { @rows() } else { [] }
}

pub fn pieces_of(column: Column, index: Int, paper: Paper, sides: Sides) -> List<Piece> {
  proved require column.is_unmixed()
  claim result.flat_map(piece => piece.rows()) == column.rows
  claim every piece in result {
    piece.column == index and piece.holder == column.holder and piece.height <= paper.height
  }

  claim every piece in result { piece.head_room == column.head_room }
  claim every piece in result {
    if column.stands_alone { piece.height == paper.height }
  }

  claim every piece in result {
    if sides is :fronts_only { piece.back.is_empty() }
  }

  room = paper.height - column.head_room - foot_room
  var pieces = List<Piece>(), done = 0
  while done < column.rows.size {
    // The pieces so far hold exactly the rows that are done.
    invariant 0 <= done <= column.rows.size
      and pieces.flat_map(piece => piece.rows()) == column.rows[..done]

    rest = column.rows[done..]
    on_front = count_for_face(rest, room)
    on_back = if sides is :fronts_only { 0 } else { count_for_face(rest[on_front..], room) }
    (front, back) = (rest[..on_front], rest[on_front..on_front + on_back])
    var piece = Piece(index, column.holder, column.head_room, front, back)
    done += on_front + on_back

    if column.stands_alone or done < column.rows.size {
      piece.stretch(paper.height - piece.height)
    } else if sides is not :fronts_only {
      piece.balance()
    }

    pieces.push(piece)
  }

  pieces
}

// The shortest piece that holds these rows.
fn Piece.new(column: Int, holder: Holder, head_room: HeadRoom, front: [Row], back: [Row]) -> Piece {
  proved require every row in front + back { row.holder == holder }

  height = head_room + max(side_height(front), side_height(back)) + foot_room
  Piece { column, holder, front, back, head_room, height }
}

// How many rows go on a face. A question is only split if it's too long for a whole one, and then
// above a row that has marks, so that the next face never gets just a gap.
fn count_for_face(rows: [Row], room: Int) -> Int {
  proved require room >= reminder_height + tallest_row
  claim 0 <= result <= rows.size and side_height(rows[..result]) <= room
  claim rows.is_empty() or result > 0

  var used = reminder_room(rows), last_lead = 0, last_marked = 0
  for at, row in rows {
    if row.leads { last_lead = at }
    if not row.marks.is_empty() { last_marked = at }
    used += row.height
    if used > room {
      return if last_lead > 0 { last_lead } else if last_marked > 0 { last_marked } else { at }
    }
  }

  rows.size
}

// Shares the rows between the two sides, so that the piece takes as little of a sheet as it can.
fn Piece.balance(edit self) {
  claim @rows() == old @rows() and @holder == old @holder and @height <= old @height
  claim @column == old @column and @head_room == old @head_room

  rows = @front + @back
  for turn in reverse 1..rows.size {
    if not rows[turn].leads { continue }
    other = Piece(@column, @holder, @head_room, rows[..turn], rows[turn..])
    if other.height < @height { self = other }
  }
}

// Brings the back to the front, if that takes no more than `spare`, so that nobody has to turn
// over.
pub fn Piece.flatten_within(edit self, spare: Int) {
  proved require spare >= 0
  claim @rows() == old @rows() and @holder == old @holder and @column == old @column
  claim old @height <= @height <= old @height + spare and @head_room == old @head_room
  claim if (old @back).is_empty() { @back.is_empty() }

  flat = Piece(@column, @holder, @head_room, @front + @back, [])
  if @height <= flat.height <= @height + spare { self = flat }
}

pub fn Piece.stretch(edit self, extra: Int) {
  proved require extra >= 0

  @height += extra
}
