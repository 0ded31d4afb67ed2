// The words of a custodian's list, which are the same on screen, on paper and in a spreadsheet.
import fields
import ./labels { letter_for }
import ./lists { Entry, Listing, Picked }

pub table Column | heading: Str {
  code           | "Code"
  part           | "Part"
  answers        | "Answers"
}

// A second clause is for a part whose answers may only partly be used: "Use C1–C3; don't use C4".
pub data ListRow { code: Text, part: Text, first_clause: Text, second_clause: Text? }

pub ListRow is fields.Fields

pub const between_clauses = "; "

pub fn ListRow.new(entry: Entry) -> ListRow {
  (first_clause, second_clause) = clauses_for(entry)
  ListRow { code: entry.code, part: letter_for(entry.part), first_clause, second_clause }
}

pub fn ListRow.text_in(self, column: Column) -> Text {
  match column {
    :code => @code
    :part => @part
    :answers if @second_clause is some(second) => "{@first_clause}{between_clauses}{second}"
    :answers => @first_clause
  }
}

fn clauses_for(entry: Entry) -> (Text, Text?) {
  :chosen(allowed) = entry.verdict else return ("Withdrawn", none)
  to_use = ranges_of(entry.part, allowed).join(", ")
  not_to_use = ranges_of(entry.part, allowed.map(it => not it)).join(", ")
  if not_to_use.is_empty() { return ("Use {to_use}", none) }
  if to_use.is_empty() { return ("Don't use {not_to_use}", none) }
  ("Use {to_use}", "don't use {not_to_use}")
}

pub fn name_questions(questions: [Picked]) -> Text {
  questions.flat_map(picked => ranges_of(picked.part, picked.marks)).join(", ")
}

// Names the questions that are picked out of a part, as in C1–C3 and C5.
fn ranges_of(part: Int, picked: [Bool]) -> List<Text> {
  letter = letter_for(part)
  var ranges = List<Text>(), first = 1
  for at, is_picked in picked {
    last = at + 1
    if not is_picked {
      first = last + 1
    } else if picked.get(at + 1) != true {
      ranges.push(if first == last { "{letter}{last}" } else { "{letter}{first}–{letter}{last}" })
    }
  }

  ranges
}

pub fn unlisted_warning(listing: Listing) -> Text {
  rule = "A part that isn't listed here must not be used"
  if listing.name.version is none { return "{rule}." }
  "{rule} unless this custodian's list for another version allows it."
}

expect ranges_of(2, [true, true, true, false, true]) == ["C1–C3", "C5"]
expect ranges_of(26, [false, true, false, false, true, true, false]) == ["AA2", "AA5–AA6"]
