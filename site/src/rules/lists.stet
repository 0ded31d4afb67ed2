// Tells one custodian which answers they may use, on the forms of one edition.
import csv
import ./edition { Edition, PrintedPart }
import ./labels { letter_for }
import ./plan { distinct }
import ./register { Register }

pub const unlisted_warning = "A part that isn't listed here must not be used."
pub const headings: List<Text> = ["Code", "Part", "Answers"]

// `allowed` says, for each of the part's questions, whether its answer may be used.
pub type Verdict = withdrawn | chosen(allowed: List<Bool>)

// A row of a list. `part` is an index among the edition's parts.
pub data Entry { code: Text, part: Int, verdict: Verdict }

// All that a list shows, on screen, on paper or in a spreadsheet.
pub type Listing {
  pub readonly title: Text,
  pub readonly custodian: Text,
  pub readonly parts: List<KeptPart>,
  pub readonly purposes: List<ServedPurpose>,
  pub readonly entries: List<Entry>,
}

pub data KeptPart { key letter: Text, keeping: Text }
pub data ServedPurpose { key number: Int, words: Text, questions: Text }

pub fn Listing.new(register: Register, edition: Edition, custodian: Str) -> Listing {
  own = parts_kept_by(custodian, edition)
  Listing {
    title: edition.title,
    custodian,
    parts: own.map(at => KeptPart { letter: letter_for(at), keeping: edition.parts[at].keeping }),
    purposes: purposes_served_by(own, edition),
    entries: entries_for(own, edition, register),
  }
}

// In the order that each was first printed.
pub fn editions_in(register: Register) -> List<Edition> {
  distinct(register.runs.filter_map(run => run.edition))
}

// Those who keep a part. Keeping the consent page doesn't count.
pub fn custodians_in(edition: Edition) -> List<Text> {
  distinct(edition.parts.map(part => part.custodian))
}

pub fn parts_kept_by(custodian: Str, edition: Edition) -> List<Int> {
  var own = List<Int>()
  for at, part in edition.parts {
    if part.custodian == custodian { own.push(at) }
  }

  own
}

fn purposes_served_by(own: [Int], edition: Edition) -> List<ServedPurpose> {
  var served = List<ServedPurpose>()
  for at, words in edition.purposes {
    ranges =
      own.flat_map(part => ranges_of(part, edition.parts[part].questions.map(it => it == at + 1)))
    if ranges.is_empty() { continue }
    served.push(ServedPurpose { number: at + 1, words, questions: ranges.join(", ") })
  }

  served
}

fn entries_for(own: [Int], edition: Edition, register: Register) -> List<Entry> {
  var entries = List<Entry>()
  for code in register.issued.keys().sorted() {
    if register.edition_of(code) != edition { continue }
    for part in own {
      verdict = verdict_on(code, part, edition.parts[part], register) else continue
      entries.push(Entry { code, part, verdict })
    }
  }

  entries
}

// Returns none if nothing is recorded that bears on this part.
fn verdict_on(code: Str, index: Int, part: PrintedPart, register: Register) -> Verdict? {
  if register.is_withdrawn(code, index) { return :withdrawn }
  yes = try register.choices.get(code)
  :chosen(part.questions.map(purpose => yes.has(purpose)))
}

// What goes under each of the headings.
pub fn Entry.cells(self) -> List<Text> { [@code, letter_for(@part), @instruction()] }

fn Entry.instruction(self) -> Text {
  :chosen(allowed) = @verdict else return "Withdrawn"
  to_use = ranges_of(@part, allowed).join(", ")
  not_to_use = ranges_of(@part, allowed.map(it => not it)).join(", ")
  if not_to_use.is_empty() { return "Use {to_use}" }
  if to_use.is_empty() { "Don't use {not_to_use}" } else { "Use {to_use}; don't use {not_to_use}" }
}

// Names the questions that are picked out of a part, as in C1–C3 and C5.
fn ranges_of(part: Int, picked: [Bool]) -> List<Text> {
  letter = letter_for(part)
  var ranges = List<Text>(), first = 1
  for at, is_picked in picked {
    last = at + 1
    if not is_picked {
      first = last + 1
    } else if picked.get(at + 1) != true {
      ranges.push(if first == last { "{letter}{last}" } else { "{letter}{first}–{letter}{last}" })
    }
  }

  ranges
}

pub fn Listing.spreadsheet(self, date: Str) -> Text {
  var sheet = csv.Writer.for_people(',', [:general, :words])
  sheet.write_row(["Survey", @title])
  sheet.write_row(["Custodian", @custodian])
  sheet.write_row(["Date", date])
  for part in @parts { sheet.write_row(["Part {part.letter}", part.keeping]) }
  for it in @purposes {
    sheet.write_row(["Purpose {it.number}", it.words, it.questions])
  }

  sheet.write_row([unlisted_warning])
  sheet.write_row(headings)
  for entry in @entries { sheet.write_row(entry.cells()) }

  // Without this mark, Excel garbles macrons.
  "\u{feff}{sheet.take_text()}"
}

expect ranges_of(2, [true, true, true, false, true]) == ["C1–C3", "C5"]
expect ranges_of(26, [false, true, false, false, true, true, false]) == ["AA2", "AA5–AA6"]
