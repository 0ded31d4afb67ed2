// Sets text and boxes in lines, one below another, before anything is known of where pages end.
import ./lettering { width_of, wrap }
import ./paper { Holder, Mark, Paper, Row, RowHeight, Style }
import ./signs { Sign, as_signs, signs_in, signs_on, wrapped }

pub const left_edge = 18
pub const right_margin = 14

// Where text begins when it has a number or a box beside it.
pub const indent = left_edge + 11

// From the left of a tick box to its words, and from the end of those to the next box.
const box_width = 6
const option_gap = 7

data Line { height: RowHeight, leads: Bool, marks: List<Mark> }

pub type Galley { pub readonly right_edge: Int, lines: List<Line> = [], next_leads: Bool = true }

pub fn right_edge_of(paper: Paper) -> Int { paper.width - right_margin }

pub fn Galley.new(paper: Paper) -> Galley { Galley { right_edge: right_edge_of(paper) } }

pub spec fn Galley.signs(self) -> [Sign] { @lines.flat_map(line => signs_in(line.marks)) }

pub spec fn Galley.first_marks(self) -> [Mark] {
  if @lines.is_empty() { [] } else { @lines[0].marks }
}

// Begins a group of lines, which stay on one side of the paper if they can.
pub fn Galley.begin_group(edit self) { @next_leads = true }

pub fn Galley.add(edit self, height: RowHeight, take marks: List<Mark>) {
  claim @signs() == old @signs() + signs_in(old marks)

  @lines.push(Line { height, leads: @next_leads, marks })
  @next_leads = false
}

pub fn Galley.skip(edit self, height: RowHeight) { @add(height, []) }

// Writes a paragraph. The marks in `beside` go on its first line, even if it has no words, and
// `keep_clear` leaves room for any that are on the right.
pub fn Galley.write(
  edit self,
  text: Str,
  style: Style,
  from: Int = left_edge,
  beside: [Mark] = [],
  keep_clear: Int = 0,
) {
  claim @signs()
    == old @signs() + signs_in(beside) + wrapped(text, style, @right_edge - keep_clear - from)
  claim @right_edge == old @right_edge

  // The first line stays as it is. If there was none, it gets what's `beside`.
  claim every mark in if (old @lines).is_empty() { beside } else { old @first_marks() } {
    @first_marks().has(mark)
  }

  lines = wrap(text, style, @right_edge - keep_clear - from)
  if lines.is_empty() and not beside.is_empty() { @add(style.leading, beside) }
  spec before = @signs()
  spec opening = @first_marks()
  spec was_empty = @lines.is_empty()
  for at, line in lines {
    invariant @lines.is_empty() == (was_empty and at == 0)
    invariant if was_empty and at > 0 {
      every mark in beside { @first_marks().has(mark) }
    } else {
      @first_marks() == opening
    }

    invariant @signs()
      == before + (if at > 0 { signs_in(beside) } else { [] }) + as_signs(lines[..at], style)

    words: List<Mark> = [words_at(from, style, line)]
    @add(style.leading, if at == 0 { beside + words } else { words })
  }
}

// Gives each option a box. They go side by side if they fit, and otherwise one below another.
pub fn Galley.offer(edit self, options: [Text]) {
  claim @signs() == old @signs() + offered(options, @right_edge)
  claim @right_edge == old @right_edge
  claim every mark in old @first_marks() { @first_marks().has(mark) }

  if indent + boxes_width(options) <= @right_edge {
    @skip(2)
    return @add(Style.option.leading, boxes_at(indent, options))
  }

  for at, option in options {
    invariant @signs() == old @signs() + stacked(options[..at], @right_edge)

    @skip(2)
    @write(option, :option, from: indent + box_width, beside: [:tick_box(indent, 0)])
  }
}

// The first test only keeps a proof's list within the size of a real one.
pub spec fn offered(options: [Text], right_edge: Int) -> [Sign] {
  if options.size <= Size.max_items() and indent + boxes_width(options) <= right_edge {
    side_by_side(options)
  } else {
    stacked(options, right_edge)
  }
}

spec fn stacked(options: [Text], right_edge: Int) -> [Sign] {
  options.flat_map(option => [Sign.box] + wrapped(option, :option, right_edge - indent - box_width))
}

pub spec fn side_by_side(options: [Text]) -> [Sign] {
  options.flat_map(option => [Sign.box, :words(option)])
}

pub fn boxes_width(options: [Text]) -> Int { options.sum(option_width) - option_gap }

// Options side by side, each with its box.
pub fn boxes_at(left: Int, options: [Text]) -> List<Mark> {
  claim signs_in(result) == side_by_side(options)

  var marks = List<Mark>(), x = left
  for option in options {
    marks.extend([:tick_box(x, 0), words_at(x + box_width, :option, option)])
    x += option_width(option)
  }

  marks
}

fn option_width(option: Text) -> Int { box_width + width_of(option, :option) + option_gap }

pub fn words_at(x: Int, style: Style, text: Str) -> Mark {
  :words(x, style.leading * 4 / 5, style, text)
}

pub fn Galley.rows_for(self, holder: Holder) -> List<Row> {
  claim every row in result { row.holder == holder }
  claim signs_on(result) == @signs()
  claim if result.is_empty() {
    @first_marks().is_empty()
  } else {
    result[0].marks == @first_marks()
  }

  @lines.map(line => Row { holder, height: line.height, leads: line.leads, marks: line.marks })
}
