// A survey as its organizers write it. It may be unfinished, since it's saved at every key.
import json { Json }
import unicode
import ./paper { Paper, Sides }
import ./wording { Phrase }

pub data Custodian is Json { key id: Int, name: Text = "", contact: Text = "" }
pub data Purpose is Json { key id: Int, words: Text = "" }

pub table Kind | label: Str {
  written      | "Written answer"
  tick_one     | "Tick one"
  tick_any     | "Tick any"
  drawing      | "Space to draw"
}

pub const most_lines = 12

pub type LineCount = Int where 1 <= it <= most_lines

// A question keeps both its lines and its options, so trying another kind loses nothing.
pub data Question is Json {
  key id: Int,
  prompt: Text = "",
  kind: Kind = :written,
  lines: LineCount = 1,
  options: Text = "",
}

// `purpose` and `custodian` are ids.
pub data Block is Json {
  key id: Int,
  title: Text = "",
  purpose: Int? = none,
  custodian: Int? = none,
  keeping: Text = "",
  questions: List<Question> = [],
}

pub data Survey is Json {
  title: Text = "",
  introduction: Text = "",
  consent_keeper: Int? = none,
  custodians: List<Custodian> = [],
  purposes: List<Purpose> = [],
  blocks: List<Block> = [],
  paper: Paper = :a4,
  sides: Sides = :long_edge,
  has_whole_sheets: Bool = false,
  own_wording: Map<Phrase, Text> = Map(),
}

// Spaces, punctuation and invisible characters don't state anything.
pub fn has_words(text: Str) -> Bool {
  for c in text.chars {
    is_word = unicode.is_letter(c) or unicode.is_digit(c)
    if is_word and not unicode.is_default_ignorable(c) { return true }
  }

  false
}

// What a reader gets from a text, so two read the same if this is the same for both. It drops case,
// spacing, invisible characters and the shapes of quotes and dashes. It keeps macrons.
pub fn as_read(text: Str) -> Text {
  var seen = ""
  for c in unicode.nfkd(text).chars {
    match c {
      '‘' | '’' | 'ʻ' | 'ʼ' => seen.add("'")
      '“' | '”' => seen.add(`"`)
      '‐'..='—' => seen.add("-")
      '\u{feff}' => seen.add(" ")  // Wrapping prints this as a space.
      else => if not unicode.is_default_ignorable(c) { seen.push_char(c) }
    }
  }

  unicode.name_key(unicode.words(seen).join(" "))
}

// Whether a text has anything but spaces and invisible characters.
pub fn is_visible(text: Str) -> Bool { not as_read(text).is_empty() }

pub fn Block.name(self) -> Str {
  if has_words(@title) { unicode.trim(@title) } else { "Untitled block" }
}

pub fn Question.is_worded(self) -> Bool { has_words(@prompt) }

pub fn Question.has_boxes(self) -> Bool { @kind is :tick_one | :tick_any }

// The options are typed one to a line.
pub fn Question.option_list(self) -> List<Text> {
  @options.lines().map(line => Text(unicode.trim(line))).filter(line => is_visible(line))
}

pub fn Survey.custodian(self, id: Int?) -> Custodian? {
  claim if result is some(found) {
    @custodians.has(found) and id == found.id and has_words(found.name)
  }

  claim if result is none {
    every it in @custodians { id != it.id or not has_words(it.name) }
  }

  @custodians.first_where(custodian => id == custodian.id and has_words(custodian.name))
}

pub fn Survey.purpose(self, id: Int?) -> Purpose? {
  claim if result is some(found) {
    @purposes.has(found) and id == found.id and has_words(found.words)
  }

  claim if result is none {
    every it in @purposes { id != it.id or not has_words(it.words) }
  }

  @purposes.first_where(purpose => id == purpose.id and has_words(purpose.words))
}

pub fn Survey.say(self, phrase: Phrase) -> Text {
  if @own_wording.get(phrase) is some(own) and has_words(own) {
    unicode.trim(own)
  } else {
    phrase.usual
  }
}

expect has_words("Whānau") and has_words("7") and has_words("家族")
expect not has_words("") and not has_words(" \u{a0}\u{200b}\u{3164}…?")
expect Question { id: 1, options: " Āe \n\nKāo\n" }.option_list() == ["Āe", "Kāo"]
