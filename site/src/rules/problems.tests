import ./fixtures { block, survey_of }
import ./survey { Question }

fn explained(survey: Survey) -> List<Text> { problems_of(survey).map(it => it.explain(survey)) }

expect explained(survey_of([block(1, 1, 1), block(2, 2, 2)])).is_empty()

expect explained(Survey {}) == [
  "The survey needs a title.",
  "The survey needs a block of questions.",
  "Choose who keeps the consent page.",
]

test "a block's problem says all that it lacks" {
  boxless = Block { ..block(3, 1, 1), questions: [Question { id: 1, kind: :tick_one }] }
  expect explained(survey_of([Block { id: 1 }, block(2, 4, 1), boxless])) == [
    "“Untitled block” needs a title, a purpose, a custodian, a keeping period and a question.",
    "“Block 2” needs a purpose.",
    "“Block 3” needs words for each question and something to tick for each question that has boxes.",
  ]
}

test "twins are a problem only if both are on the form" {
  var survey = survey_of([block(1, 1, 1), block(2, 2, 2)])
  survey.custodians[2].name = "Custodian 1"
  survey.purposes[2].words = " purpose  1"
  expect explained(survey).is_empty()
  survey.blocks.push(block(3, 3, 3))
  expect explained(survey)
    == ["Two custodians are both called “Custodian 1”.", "Two purposes both say “purpose  1”."]
}

test "a Yes that reads like the usual No is a problem too" {
  var survey = survey_of([block(1, 1, 1)])
  survey.own_wording[:yes] = " NO"
  expect explained(survey) == [
    "The box for Yes says “NO”, which is the opposite.",
    "The boxes for Yes and No both say “No”.",
  ]
}

test "a character that can't be seen makes neither a second name nor an option" {
  var survey = survey_of([block(1, 1, 1), block(2, 2, 2)])
  survey.custodians[0].name = "Te Rū\u{ad}nanga\u{200b}"
  survey.custodians[1].name = "Te Rūnanga"
  survey.blocks[0].questions[0].kind = :tick_one
  survey.blocks[0].questions[0].options = "\u{200b}"
  expect explained(survey) == [
    "“Block 1” needs something to tick for each question that has boxes.",
    "Two custodians are both called “Te Rūnanga”.",
  ]
}

// Ways that a keyboard, or copying and pasting, changes a text without changing what it says.
type Retyping =
  | capitals
  | loose_macrons
  | curly_quotes
  | long_dash
  | ligature
  | more_space
  | hidden(at: u8, which: u8)

const invisibles: List<Char> = ['\u{ad}', '\u{200b}', '\u{200e}', '\u{2060}', '\u{fe0f}']

fn retyped(text: Str, retypings: [Retyping]) -> Text {
  var typed = Text(text)
  for retyping in retypings {
    typed = match retyping {
      :capitals => unicode.upper(typed)
      :loose_macrons => unicode.nfd(typed)
      :curly_quotes => typed.replace("'", "’").replace("\"", "“")
      :long_dash => typed.replace("-", "–")
      :ligature => typed.replace("fi", "ﬁ")
      :more_space => " {typed.replace(" ", " \u{a0}")}\n"
      :hidden(at, which) => {
        before = typed.first_bytes(at % (typed.size + 1))
        "{before}{invisibles[which % invisibles.size]}{typed[before.size..]}"
      }
    }
  }

  typed
}

test "a text reads the same however it was typed, but a macron makes another word" (
  retypings: List<Retyping>,
) {
  plain = `Tāne's "fish-pass" team`
  for (other, twins) in [(plain, 3), (`Tane's "fish-pass" team`, 0)] {
    // The first custodian keeps only the consent page.
    var survey = survey_of([block(1, 1, 2), block(2, 2, 2)])
    typed = retyped(other, retypings)
    survey.custodians[0].name = plain
    survey.custodians[1].name = typed
    survey.purposes[0].words = plain
    survey.purposes[1].words = typed
    survey.own_wording[:yes] = plain
    survey.own_wording[:no] = typed
    expect problems_of(survey).size == twins
  }
}

test "each line that shows something is an option, and no other is" (retypings: List<Retyping>) {
  options = ["Āe", "", "?", " ", "☺"].map(line => retyped(line, retypings)).join("\n")
  expect Question { id: 1, options }.option_list().size == 3
}

test "any phrase that shows something is printed or else is a problem, and a blank one is neither" (
  phrase: Phrase,
  retypings: List<Retyping>,
) {
  var survey = survey_of([block(1, 1, 1)])
  for wordless in ["👍", "…", "- ?"] {
    survey.own_wording[phrase] = retyped(wordless, retypings)
    expect problems_of(survey) == [:wordless(phrase)] and survey.say(phrase) == phrase.usual
  }

  for blank in ["", "   ", "\u{3164}\u{feff}\t"] {
    survey.own_wording[phrase] = retyped(blank, retypings)
    expect problems_of(survey).is_empty() and survey.say(phrase) == phrase.usual
  }

  survey.own_wording[phrase] = "7 👍"
  expect problems_of(survey).is_empty() and survey.say(phrase) == "7 👍"
}

test "a Yes or a No that's the English opposite is a problem, however it was typed" (
  retypings: List<Retyping>,
) {
  cases: List<(Text, Text, List<Problem>)> = [
    (" NO ", "Kāo", [:reversed(:yes)]),
    ("Āe", "yes", [:reversed(:no)]),
    ("No", "Yes", [:reversed(:yes), :reversed(:no)]),
    ("Āe", "Kāo", []),
    ("Yes, no worries", "Kāo", []),
    ("Yes", "No", []),
  ]
  var survey = survey_of([block(1, 1, 1)])
  for (yes, no, problems) in cases {
    survey.own_wording[:yes] = retyped(yes, retypings)
    survey.own_wording[:no] = retyped(no, retypings)
    expect problems_of(survey) == problems
  }
}
