// Measures and wraps text without a browser, so that a form is laid out the same everywhere.
import unicode
import ./paper { Style }

// The widths of the characters from space to tilde, in thousandths of the font's size. Helvetica,
// Arial and Liberation Sans all have these.
const regular_widths: List<Int> = [
  278, 278, 355, 556, 556, 889, 667, 191, 333, 333, 389, 584, 278, 333, 278, 278, 556, 556, 556,
  556, 556, 556, 556, 556, 556, 556, 278, 278, 584, 584, 584, 556, 1015, 667, 667, 722, 722, 667,
  611, 778, 722, 278, 500, 667, 556, 833, 722, 778, 667, 778, 722, 667, 611, 722, 667, 944, 667,
  667, 611, 278, 278, 278, 469, 556, 333, 556, 556, 500, 556, 556, 278, 556, 556, 222, 222, 500,
  222, 833, 556, 556, 556, 556, 333, 500, 278, 556, 500, 722, 500, 500, 500, 334, 260, 334, 584,
]

const bold_widths: List<Int> = [
  278, 333, 474, 556, 556, 889, 722, 238, 333, 333, 389, 584, 278, 333, 278, 278, 556, 556, 556,
  556, 556, 556, 556, 556, 556, 556, 333, 333, 584, 584, 584, 611, 975, 722, 722, 722, 722, 667,
  611, 778, 722, 278, 556, 722, 611, 833, 722, 778, 667, 778, 722, 667, 611, 722, 667, 944, 667,
  667, 611, 333, 278, 333, 584, 556, 333, 556, 611, 556, 611, 556, 333, 611, 611, 278, 278, 556,
  278, 889, 611, 611, 611, 611, 389, 556, 333, 611, 556, 778, 556, 556, 500, 389, 280, 389, 584,
]

// Anything else is taken to be wide, since a line that ends early does no harm.
fn char_width(c: Char, style: Style) -> Int {
  match c {
    ' '..='~' => if style.is_bold { bold_widths[Int(c) - 32] } else { regular_widths[Int(c) - 32] }
    '‘' | '’' | '·' => 280
    '“' | '”' | '–' => 560
    else => match unicode.char_width(c) {
      0 => 56  // A macron makes an "i" this much wider.
      1 => 1050
      else => 1300
    }
  }
}

// An accented letter is measured as its letter and its accent.
fn thousandths_of(text: Str, style: Style) -> Int {
  var thousandths = 0
  for c in unicode.nfd(text).chars { thousandths += char_width(c, style) }
  thousandths
}

fn millimetres(thousandths: Int, style: Style) -> Int {
  (F64(thousandths) * style.size / 1000.0).ceil().to_int() else panic("the text is endless")
}

// In millimetres, rounded up.
pub fn width_of(text: Str, style: Style) -> Int { millimetres(thousandths_of(text, style), style) }

// Breaks text into lines at its own line breaks, at spaces, and inside a word that's too long.
pub fn wrap(text: Str, style: Style, width: Int) -> List<Text> {
  var lines = List<Text>()
  for paragraph in text.lines() {
    var line = ""
    for word in unicode.words(paragraph).flat_map(word => break_word(word, style, width)) {
      longer = if line.is_empty() { copy word } else { "{line} {word}" }
      if width_of(longer, style) <= width or line.is_empty() {
        line = longer
      } else {
        lines.push(replace(edit line, word))
      }
    }

    if not line.is_empty() { lines.push(line) }
  }

  lines
}

fn break_word(word: Str, style: Style, width: Int) -> List<Text> {
  if width_of(word, style) <= width { return [word] }

  var bits = List<Text>(), bit = ""
  for letter in unicode.graphemes(word) {
    is_full = not bit.is_empty() and width_of("{bit}{letter}", style) > width
    if is_full { bits.push(replace(edit bit, "")) }
    bit.add(letter)
  }

  bits + [bit]
}

fn fits_one_line(text: Str, style: Style, width: Int) -> Bool { wrap(text, style, width).size <= 1 }

// One line, which ends in an ellipsis if there was more.
pub fn shorten(text: Str, style: Style, width: Int) -> Text {
  if fits_one_line(text, style, width) { return unicode.words(text).join(" ") }
  "{wrap(text, style, width - width_of("…", style))[0]}…"
}

// Like `shorten`, but it runs lines together and may cut inside a word. It wraps nothing, so it's
// quick enough to use on every question.
pub fn run_together(text: Str, style: Style, width: Int) -> Text {
  whole = unicode.words(text).join(" ")
  if width_of(whole, style) <= width { return whole }

  var line = "", used = thousandths_of("…", style)
  for letter in unicode.graphemes(whole) {
    used += thousandths_of(letter, style)
    if millimetres(used, style) > width { break }
    line.add(letter)
  }

  "{line.trim()}…"
}

// Wraps text to at most `count` lines. The last ends in an ellipsis if there was more.
pub fn first_lines(text: Str, style: Style, width: Int, count: Int) -> List<Text> {
  lines = wrap(text, style, width)
  if lines.size <= count { return lines }
  lines[..count - 1] + [shorten(lines[count - 1..].join("\n"), style, width)]
}
