// What a run remembers of its form, and which runs are alike as printed.
import json { Json }
import unicode
import ./form { Form }
import ./plan { Part, Section }
import ./survey { Purpose, as_read }

// `questions` has the number of each question's purpose, in the order that they're asked.
pub data PrintedPart is Json { custodian: Text, keeping: Text, questions: List<Int> }

// As on paper, the purposes are numbered from 1, and the parts are lettered from A.
pub data Edition is Json { title: Text, purposes: List<Text>, parts: List<PrintedPart> }

// A reader couldn't tell the two apart by anything that a run remembers.
pub spec fn are_alike(one: Edition, other: Edition) -> Bool {
  opaque

  as_read(one.title) == as_read(other.title)
    and one.purposes.size == other.purposes.size
    and (every at, words in one.purposes { as_read(words) == as_read(other.purposes[at]) })
    and one.parts.size == other.parts.size
    and every at, part in one.parts {
      as_read(part.custodian) == as_read(other.parts[at].custodian)
        and as_read(part.keeping) == as_read(other.parts[at].keeping)
        and part.questions == other.parts[at].questions
    }
}

// Two editions are alike if this is the same for both.
pub fn Edition.as_read(self) -> Edition {
  claim is_reading_of(result, self)

  Edition {
    title: as_read(@title),
    purposes: @purposes.map(words => as_read(words)),
    parts: @parts.map(part => PrintedPart {
      ..part,
      custodian: as_read(part.custodian),
      keeping: as_read(part.keeping),
    }),
  }
}

pub spec fn is_reading_of(reading: Edition, edition: Edition) -> Bool {
  reading.title == as_read(edition.title)
    and reading.purposes.size == edition.purposes.size
    and (every at, words in edition.purposes { reading.purposes[at] == as_read(words) })
    and reading.parts.size == edition.parts.size
    and every at, part in edition.parts {
      reading.parts[at].custodian == as_read(part.custodian)
        and reading.parts[at].keeping == as_read(part.keeping)
        and reading.parts[at].questions == part.questions
    }
}

pub fn edition_of(form: Form) -> Edition {
  Edition {
    title: as_printed(form.survey.title),
    purposes: form.purposes.map(purpose => as_printed(purpose.words)),
    parts: form.parts.map(part => printed_part(part, form.purposes)),
  }
}

fn printed_part(part: Part, purposes: [Purpose]) -> PrintedPart {
  PrintedPart {
    custodian: as_printed(part.care.custodian.name),
    keeping: as_printed(part.keeping()),
    questions: part.sections.flat_map(section => purpose_numbers(section, purposes)),
  }
}

fn purpose_numbers(section: Section, purposes: [Purpose]) -> List<Int> {
  at = purposes.find(section.purpose) else panic("the consent page lacks a purpose")
  List.filled(section.block.questions.size, at + 1)
}

// A stray space doesn't show on paper, so it's left off the lists too.
fn as_printed(text: Str) -> Text { unicode.words(text).join(" ") }
