import ./fixtures { block, survey_of }
import ./survey { Question }

fn explained(survey: Survey) -> List<Text> { problems_of(survey).map(it => it.explain(survey)) }

expect explained(survey_of([block(1, 1, 1), block(2, 2, 2)])).is_empty()

expect explained(Survey {}) == [
  "The survey needs a title.",
  "The survey needs a block of questions.",
  "Choose who keeps the consent page.",
]

test "a block's problem says all that it lacks" {
  boxless = Block { ..block(3, 1, 1), questions: [Question { id: 1, kind: :tick_one }] }
  expect explained(survey_of([Block { id: 1 }, block(2, 4, 1), boxless])) == [
    "“Untitled block” needs a title, a purpose, a custodian, a keeping period and a question.",
    "“Block 2” needs a purpose.",
    "“Block 3” needs words for each question and something to tick for each question that has boxes.",
  ]
}

test "twins are a problem only if both are on the form" {
  var survey = survey_of([block(1, 1, 1), block(2, 2, 2)])
  survey.custodians[2].name = "Custodian 1"
  survey.purposes[2].words = " purpose  1"
  expect explained(survey).is_empty()
  survey.blocks.push(block(3, 3, 3))
  expect explained(survey)
    == ["Two custodians are both called “Custodian 1”.", "Two purposes both say “purpose  1”."]
}

test "a Yes that reads like the usual No is a problem too" {
  var survey = survey_of([block(1, 1, 1)])
  survey.own_wording[:yes] = " NO"
  expect explained(survey) == ["The boxes for Yes and No both say “No”."]
}

test "a character that can't be seen makes neither a second name nor an option" {
  var survey = survey_of([block(1, 1, 1), block(2, 2, 2)])
  survey.custodians[0].name = "Te Rū\u{ad}nanga\u{200b}"
  survey.custodians[1].name = "Te Rūnanga"
  survey.blocks[0].questions[0].kind = :tick_one
  survey.blocks[0].questions[0].options = "\u{200b}"
  expect explained(survey) == [
    "“Block 1” needs something to tick for each question that has boxes.",
    "Two custodians are both called “Te Rūnanga”.",
  ]
}
