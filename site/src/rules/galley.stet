// Sets text and boxes in lines, one below another, before anything is known of where pages end.
import ./lettering { wrap }
import ./paper { Holder, Mark, Paper, Row, RowHeight, Style }

pub const left_edge = 18
pub const right_margin = 14

// Where text begins when it has a number or a box beside it.
pub const indent = left_edge + 11

data Line { height: RowHeight, leads: Bool, marks: List<Mark> }

pub type Galley { pub readonly right_edge: Int, lines: List<Line> = [], next_leads: Bool = true }

pub fn Galley.new(paper: Paper) -> Galley { Galley { right_edge: paper.width - right_margin } }

// Begins a group of lines, which stay on one side of the paper if they can.
pub fn Galley.begin_group(edit self) { @next_leads = true }

pub fn Galley.add(edit self, height: RowHeight, take marks: List<Mark>) {
  @lines.push(Line { height, leads: @next_leads, marks })
  @next_leads = false
}

pub fn Galley.skip(edit self, height: RowHeight) { @add(height, []) }

// Writes a paragraph. The marks in `beside` go on its first line, and `keep_clear` leaves room for
// any that are on the right.
pub fn Galley.write(
  edit self,
  text: Str,
  style: Style,
  from: Int = left_edge,
  beside: [Mark] = [],
  keep_clear: Int = 0,
) {
  for at, line in wrap(text, style, @right_edge - keep_clear - from) {
    words: List<Mark> = [words_at(from, style, line)]
    @add(style.leading, if at == 0 { beside + words } else { words })
  }
}

pub fn words_at(x: Int, style: Style, text: Str) -> Mark {
  :words(x, style.leading * 4 / 5, style, text)
}

pub fn Galley.rows_for(self, holder: Holder) -> List<Row> {
  claim every row in result { row.holder == holder }

  @lines.map(line => Row { holder, height: line.height, leads: line.leads, marks: line.marks })
}
