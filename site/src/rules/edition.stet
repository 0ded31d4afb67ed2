// What a run remembers of its form. Runs that are alike as printed are of one edition.
import json { Json }
import unicode
import ./form { Form }
import ./plan { Part, Section }
import ./survey { Purpose }

// `questions` has the number of each question's purpose, in the order that they're asked.
pub data PrintedPart is Json { custodian: Text, keeping: Text, questions: List<Int> }

// As on paper, the purposes are numbered from 1, and the parts are lettered from A.
pub data Edition is Json { title: Text, purposes: List<Text>, parts: List<PrintedPart> }

pub fn edition_of(form: Form) -> Edition {
  Edition {
    title: as_printed(form.survey.title),
    purposes: form.purposes.map(purpose => as_printed(purpose.words)),
    parts: form.parts.map(part => printed_part(part, form.purposes)),
  }
}

fn printed_part(part: Part, purposes: [Purpose]) -> PrintedPart {
  PrintedPart {
    custodian: as_printed(part.care.custodian.name),
    keeping: as_printed(part.keeping()),
    questions: part.sections.flat_map(section => purpose_numbers(section, purposes)),
  }
}

fn purpose_numbers(section: Section, purposes: [Purpose]) -> List<Int> {
  at = purposes.find(section.purpose) else panic("the consent page lacks a purpose")
  List.filled(section.block.questions.size, at + 1)
}

// A stray space doesn't show on paper, so it mustn't make another edition.
fn as_printed(text: Str) -> Text { unicode.words(text).join(" ") }
