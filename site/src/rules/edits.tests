import json
import ./files { read_stored }
import ./fixtures { block, survey_of }

test "a survey from a file with the largest ids can be added to, and still be read back" {
  largest = 1_000_000_000
  var survey = survey_of([block(largest, 1, 1), block(1, 1, 1)])
  survey.custodians.push(Custodian { id: largest })
  survey.purposes.push(Purpose { id: largest })
  survey.blocks[0].questions.push(Question { id: largest })
  expect read_stored(json.encode(survey)) == survey

  add_block(edit survey)
  survey.custodians.push(Custodian { id: next_custodian_id(survey) })
  survey.purposes.push(Purpose { id: next_purpose_id(survey) })
  question = Question { id: next_question_id(survey.blocks[0]) }
  survey.blocks[0].questions.push(question)
  expect read_stored(json.encode(survey)) == survey
}

test "periods that read the same are offered once" {
  periods: List<Text> = ["A year ", "…", "Always", "a  year"]
  survey = survey_of(periods.map(period => block(1, 1, 1, keeping: period)))
  expect keeping_periods(survey) == ["A year", "Always"]
}
