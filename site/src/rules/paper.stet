// Paper, and what goes on it. Lengths are in millimetres, from the top left corner.

pub table Paper | label: Str  | width: Int | height: Int {
  a4            | "A4"        | 210        | 297
  letter        | "US Letter" | 216        | 279
}

// The edge about which a printer turns a sheet over, to print its back.
pub type Flip = long_edge | short_edge

pub fn Flip.other(self) -> Flip {
  if self is :long_edge { :short_edge } else { :long_edge }
}

pub table Sides | label: Str                              | flip: Flip {
  long_edge     | "Both sides, flipped on the long edge"  | :long_edge
  short_edge    | "Both sides, flipped on the short edge" | :short_edge
  fronts_only   | "Fronts only"                           | :long_edge
}

pub type Side = front | back

pub fn Sides.prints(self, side: Side) -> Bool { side is :front or self is not :fronts_only }

// Who a piece of paper goes to. The consent page has a keeper too, but shares no paper with
// answers.
pub type Holder = consent_keeper | custodian(id: Int) | participant

// Each style has a size and a line's height, and says whether it's bold. `strong` is kept for
// what's asked, and `option` for the words beside a box, so that a claim can pick those out.
pub table Style | size: F64 | leading: Int | is_bold: Bool {
  title         | 7.5       | 10           | true
  heading       | 4.8       | 7            | true
  subheading    | 3.8       | 5            | true
  strong        | 3.8       | 5            | true
  option        | 3.8       | 5            | false
  body          | 3.8       | 5            | false
  note          | 3.2       | 4            | false
}

// A mark's `y` is measured from the top of its row.
pub type Mark =
  | words(x: Int, y: Int, style: Style, text: Text)
  | tick_box(x: Int, y: Int)
  | writing_line(x: Int, y: Int, width: Int)
  | frame(x: Int, y: Int, width: Int, height: Int)
  | purpose_number(x: Int, y: Int, number: Int)

pub const tallest_row = 100

pub type RowHeight = Int where 1 <= it <= tallest_row

// The smallest thing that's never split. A row that `leads` begins a question or a paragraph, so
// it's a good place to turn the paper over. One in the middle of a question has a `reminder`, which
// is a line that says what was asked, and is only printed if the row begins a side.
pub data Row {
  holder: Holder,
  height: RowHeight,
  leads: Bool = true,
  marks: List<Mark> = [],
  reminder: List<Mark> = [],
}

pub fn height_of(rows: [Row]) -> Int { rows.sum(row => Int(row.height)) }

// A line of words, and a gap below it.
pub const reminder_height = 8

// The line that goes above these rows if they begin a side. It's empty if they need none.
pub fn reminder_above(rows: [Row]) -> [Mark] {
  if rows.is_empty() { [] } else { rows[0].reminder }
}

pub fn reminder_room(rows: [Row]) -> Int {
  if reminder_above(rows).is_empty() { 0 } else { reminder_height }
}

pub fn side_height(rows: [Row]) -> Int { reminder_room(rows) + height_of(rows) }
