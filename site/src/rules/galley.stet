// Sets text and boxes in lines, one below another, before anything is known of where pages end.
import ./lettering { width_of, wrap }
import ./paper { Holder, Mark, Paper, Row, RowHeight, Style }

pub const left_edge = 18
pub const right_margin = 14

// Where text begins when it has a number or a box beside it.
pub const indent = left_edge + 11

// From the left of a tick box to its words, and from the end of those to the next box.
const box_width = 6
const option_gap = 7

data Line { height: RowHeight, leads: Bool, marks: List<Mark> }

pub type Galley { pub readonly right_edge: Int, lines: List<Line> = [], next_leads: Bool = true }

pub fn Galley.new(paper: Paper) -> Galley { Galley { right_edge: paper.width - right_margin } }

// Begins a group of lines, which stay on one side of the paper if they can.
pub fn Galley.begin_group(edit self) { @next_leads = true }

pub fn Galley.add(edit self, height: RowHeight, take marks: List<Mark>) {
  @lines.push(Line { height, leads: @next_leads, marks })
  @next_leads = false
}

pub fn Galley.skip(edit self, height: RowHeight) { @add(height, []) }

// Writes a paragraph. The marks in `beside` go on its first line, and `keep_clear` leaves room for
// any that are on the right.
pub fn Galley.write(
  edit self,
  text: Str,
  style: Style,
  from: Int = left_edge,
  beside: [Mark] = [],
  keep_clear: Int = 0,
) {
  for at, line in wrap(text, style, @right_edge - keep_clear - from) {
    words: List<Mark> = [words_at(from, style, line)]
    @add(style.leading, if at == 0 { beside + words } else { words })
  }
}

// Gives each option a box. They go side by side if they fit, and otherwise one below another.
pub fn Galley.offer(edit self, options: [Text]) {
  if indent + boxes_width(options) <= @right_edge {
    @skip(2)
    return @add(Style.body.leading, boxes_at(indent, options))
  }

  for option in options {
    @skip(2)
    @write(option, :body, from: indent + box_width, beside: [:tick_box(indent, 0)])
  }
}

pub fn boxes_width(options: [Text]) -> Int { options.sum(option_width) - option_gap }

// Options side by side, each with its box.
pub fn boxes_at(left: Int, options: [Text]) -> List<Mark> {
  var marks = List<Mark>(), x = left
  for option in options {
    marks.extend([:tick_box(x, 0), words_at(x + box_width, :body, option)])
    x += option_width(option)
  }

  marks
}

fn option_width(option: Text) -> Int { box_width + width_of(option, :body) + option_gap }

pub fn words_at(x: Int, style: Style, text: Str) -> Mark {
  :words(x, style.leading * 4 / 5, style, text)
}

pub fn Galley.rows_for(self, holder: Holder) -> List<Row> {
  claim every row in result { row.holder == holder }

  @lines.map(line => Row { holder, height: line.height, leads: line.leads, marks: line.marks })
}
