import ./fixtures { block, survey_of }
import ./survey { Question }

test "a survey reads back from its file" {
  var survey = survey_of([block(1, 2, 3), block(2, none, none)])
  survey.own_wording[:yes] = "Āe"
  survey.sides = :short_edge
  expect read_file(file_text(survey)) == survey
}

expect read_file("") is none and read_file(`{}`) is none
expect read_file(`{"format": "other", "survey": {}}`) is none

test "a file is refused if an id is repeated, too large, or names nobody" {
  var twins = survey_of([block(1, 1, 1)])
  twins.custodians[1].id = 1
  var twin_purposes = survey_of([block(1, 1, 1)])
  twin_purposes.purposes[1].id = 1
  var twin_questions = survey_of([block(1, 1, 1)])
  twin_questions.blocks[0].questions.push(Question { id: 1 })
  for survey in [
    twins,
    twin_purposes,
    twin_questions,
    survey_of([block(-1, 1, 1)]),
    survey_of([block(1, 1, 1), block(1, 2, 2)]),
    survey_of([block(Int.max_value(), 1, 1)]),
    survey_of([block(1, 5, 1)]),
    survey_of([block(1, 1, 5)]),
    Survey { ..survey_of([]), consent_keeper: 5 },
  ] {
    expect read_file(file_text(survey)) is none and read_stored(json.encode(survey)) is none
  }
}
