// What a form asks of whoever reads it, for claims to speak of. It leaves out where each mark is,
// and all the words that only explain.
import ./lettering { wrap }
import ./paper { Mark, Row, Style }

// `words` is one line of a question, of a purpose to consent to, or of what a box is for.
pub spec type Sign = number(Int) | box | words(Text)

pub spec fn is_not_words(sign: Sign) -> Bool { sign is not :words(_) }

spec fn asks(style: Style) -> Bool { style is :strong | :option }

spec fn signs_of(mark: Mark) -> [Sign] {
  match mark {
    :purpose_number(_, _, number) => [:number(number)]
    :tick_box(_, _) => [:box]
    :words(_, _, style, text) if asks(style) => [:words(text)]
    else => []
  }
}

pub spec fn signs_in(marks: [Mark]) -> [Sign] { marks.flat_map(signs_of) }

pub spec fn signs_on(rows: [Row]) -> [Sign] { rows.flat_map(row => signs_in(row.marks)) }

// Every line that `wrap` makes of a text. That those have all its letters is only tested.
pub spec fn wrapped(text: Str, style: Style, width: Int) -> [Sign] {
  opaque

  claim result.filter(is_not_words).is_empty()

  // A proof's texts and numbers have no limit, but all real ones pass this test.
  is_real = text.size <= Size.max_items() and Int.min_value() <= width <= Int.max_value()
  if is_real { as_signs(wrap(text, style, width), style) } else { [] }
}

pub spec fn as_signs(lines: [Text], style: Style) -> [Sign] {
  if asks(style) { lines.map(line => Sign.words(line)) } else { [] }
}
