// No proof covers what's drawn, so this reads back the printout of a form that's far larger than
// the example.
import test_tabs { css }
import ./organizer { open_with, order }
import ./rules/paper { Sides }
import ./rules/survey { Block, Custodian, Purpose, Question, Survey }

with test_tabs

const purpose_count = 20
const custodian_count = 8

// Block 0 has enough questions to run over several sheets.
fn questions_in(block: Int) -> List<Question> {
  List.filled_by(if block == 0 { 40 } else { 1 }, id => Question {
    id,
    prompt: "For keeper {block % custodian_count}: {block}.{id}",
    lines: 2,
  })
}

fn large_survey(sides: Sides) -> Survey {
  Survey {
    title: "Large",
    consent_keeper: 0,
    custodians: List.filled_by(custodian_count, id => Custodian {
      id,
      name: "Keeper {id}",
      contact: "Ring {id}",
    }),
    purposes: List.filled_by(purpose_count, id => Purpose { id, words: "Purpose {id}" }),
    blocks: List.filled_by(purpose_count, id => Block {
      id,
      title: "Block {id}",
      purpose: id,
      custodian: id % custodian_count,
      keeping: "A year",
      questions: questions_in(id),
    }),
    sides,
  }
}

test "a large printout has every choice and every question, each under its keeper's label" {
  set_time_limit(2m)
  tab = open_with(large_survey(each(Sides.long_edge, Sides.short_edge, Sides.fronts_only)))
  order(tab, 1)
  tab.set_printing(true)

  // These are on the consent page, and again on the copy.
  choices = List.filled_by(purpose_count, at => "{at + 1}YesNoPurpose{at}")
  drawn = tab.texts(css(".printout .line:has(.tick-box)")).map(line => line.replace(" ", ""))
  expect drawn == choices + choices
  expect tab.count(css(".printout .tick-box")) == 4 * purpose_count

  // Each face has its label's title, and then its questions.
  var asked = Map<Text, List<Text>>(), title = ""
  for text in tab.texts(css(".printout :is(.tinted, [data-style=strong])")) {
    if text.starts_with("For keeper") {
      asked.get_or_insert(title, []).push(text)
    } else if not text.starts_with("Purpose") {
      title = text
    }
  }

  expect asked.size == custodian_count
  for keeper in 0..custodian_count {
    var prompts = List<Text>()
    for block in keeper..purpose_count by custodian_count {
      prompts.append(questions_in(block).map(question => question.prompt))
    }

    expect asked.get("Kept by: Keeper {keeper}") == prompts
  }

  // Each of the 59 questions has two lines. There's a rule above each choice, and the contacts.
  expect tab.count(css(".printout line.rule")) == 2 * 59 + 2 * purpose_count + 1

  codes = tab.texts(css(".printout .face .code"))
  expect codes == List.filled(tab.count(css(".printout .face")), codes[0]) and codes[0].size == 11
}
