// At 3.8 mm, an "m" is 3.17 mm wide and a space is 1.06 mm.
expect width_of("mmmmmmmmmm", :body) == 32 and width_of("mmmmmmmmmm", :strong) == 34
expect width_of("whānau", :body) == width_of("wha\u{304}nau", :body)
expect wrap("mm mm mm", :body, 14) == ["mm mm", "mm"]
expect wrap("a\n\n b ", :body, 100) == ["a", "b"]
expect wrap("mmmmmmm", :body, 10) == ["mmm", "mmm", "m"]
expect wrap(" ", :body, 10).is_empty()
expect shorten("mm mm mm", :body, 18) == "mm mm…" and shorten("mm", :body, 18) == "mm"
expect run_together("mm\n mm", :body, 14) == "mm mm"
expect run_together("mm\n mmm", :body, 15) == "mm m…" and run_together("mm mm", :body, 13) == "mm…"
expect first_lines("mm mm mm", :body, 14, 2) == ["mm mm", "mm"]
expect first_lines("mm mm mm mm mm", :body, 14, 2) == ["mm mm", "mm…"]

test "wrapping loses no letter, and no line is too wide" (lengths: List<u8>, style: Style) {
  text = lengths.map(length => "Wā".repeat(length % 40)).join(" ")
  lines = wrap(text, style, 60)
  expect lines.join("").replace(" ", "") == text.replace(" ", "")
  expect lines.all(line => width_of(line, style) <= 60)
}

fn ink_of(text: Str) -> Text {
  var ink = ""
  for c in text.chars {
    if not c.is_space() and c != '\u{feff}' { ink.push_char(c) }
  }

  ink
}

// The proofs of what a form asks stop at `wrap`, so this tries it on any text and any width.
test "wrapping keeps all but the spaces of any text, in order" (
  texts: List<Text>,
  style: Style,
  width: u8,
) {
  odd = "\u{feff}Whānau\r\n\u{a0}wha\u{304}nau\t家族\u{2028}👩‍👩‍👧 \u{304}"
  for text in [texts.join(""), texts.join(odd), "{"a line\n".repeat(30)}{texts.join(" ")}"] {
    expect ink_of(wrap(text, style, width).join("")) == ink_of(text)
  }
}
