// A survey as a file, to keep or to pass to another organizer. It has no answers and no codes.
import json { Json }
import unicode
import ./plan { has_no_repeats }
import ./survey { Survey, has_words }

const format_name = "forms-that-come-apart"

// The page never gives out an id that's near this.
const largest_id = 1_000_000_000

data SurveyFile { format: Text, survey: Survey }

SurveyFile is Json { is_saved = true }

pub fn file_text(survey: Survey) -> Text {
  json.pretty(json.encode(SurveyFile { format: format_name, survey }))
}

pub fn file_name(survey: Survey) -> Text {
  // A disk allows 255 bytes, and a browser adds to a name while it downloads.
  claim result.size <= 200 and result.ends_with(".json")

  words = unicode.split_where(survey.title, c => not unicode.is_word_char(c))
  name = words.filter(word => has_words(word)).join("-")
  "{if name.is_empty() { "survey" } else { name.first_bytes(195) }}.json"
}

// Each id that a survey uses names exactly one custodian or purpose.
spec fn is_unambiguous(survey: Survey) -> Bool {
  (custodians, purposes) = (survey.custodians.map(it => it.id), survey.purposes.map(it => it.id))
  has_no_repeats(custodians)
    and has_no_repeats(purposes)
    and (if survey.consent_keeper is some(id) { custodians.has(id) })
    and every block in survey.blocks {
      (if block.custodian is some(id) { custodians.has(id) })
        and (if block.purpose is some(id) { purposes.has(id) })
    }
}

pub fn read_file(text: Str) -> Survey? {
  claim if result is some(survey) { is_unambiguous(survey) }

  file = try json.try_decode<SurveyFile>(text)
  if file.format == format_name and has_sound_ids(file.survey) { file.survey } else { none }
}

// Reads what the page keeps in the browser, which someone may have changed by hand.
pub fn read_stored(text: Str) -> Survey? {
  claim if result is some(survey) { is_unambiguous(survey) }

  survey = try json.try_decode<Survey>(text)
  if has_sound_ids(survey) { survey } else { none }
}

// Two custodians with one id would be taken for one, and an id that names nobody would come to
// name whoever was added next.
fn has_sound_ids(survey: Survey) -> Bool {
  (custodians, purposes) = (survey.custodians.map(it => it.id), survey.purposes.map(it => it.id))
  are_sound(custodians)
    and are_sound(purposes)
    and are_sound(survey.blocks.map(block => block.id))
    and is_among(survey.consent_keeper, custodians)
    and survey.blocks.all(block => are_sound(block.questions.map(question => question.id)))
    and survey.blocks.all(block => is_among(block.custodian, custodians))
    and survey.blocks.all(block => is_among(block.purpose, purposes))
}

fn are_sound(ids: [Int]) -> Bool {
  Set.of(ids).size == ids.size and ids.all(id => 0 <= id <= largest_id)
}

fn is_among(choice: Int?, ids: [Int]) -> Bool { choice is not some(id) or ids.has(id) }
