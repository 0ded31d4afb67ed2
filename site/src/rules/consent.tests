import ./fixtures { block, read_rows, survey_of }
import ./plan { parts_of, purposes_in_use, sections_of }

fn two_purposes() -> Survey {
  var survey = survey_of([
    block(1, 3, 2),
    block(2, 1, 3, keeping: "Always"),
    block(3, 3, 3, keeping: "Always"),
  ])
  survey.custodians[1].contact = "Ring 555"
  survey
}

const both_choices: List<Text> = [
  "___",
  "(1) [ ] Yes [ ] No Purpose 3",
  "Part A: Block 1 (A1)",
  "Kept by: Custodian 2",
  "How long: A year",
  "Part B: Block 3 (B2)",
  "Kept by: Custodian 3",
  "How long: Always",
  "___",
  "(2) [ ] Yes [ ] No Purpose 1",
  "Part B: Block 2 (B1)",
  "Kept by: Custodian 3",
  "How long: Always",
]

test "each purpose has its own choice, with what's asked for it, who keeps that and how long" {
  survey = two_purposes()
  sections = sections_of(survey)
  lines = read_rows(consent_page(survey, purposes_in_use(sections), parts_of(sections)).rows)
  expect lines[0] == "A survey" and lines[4..] == both_choices
}

test "the participant's copy has the same choices, and says how to reach each custodian" {
  survey = two_purposes()
  sections = sections_of(survey)
  lines = read_rows(participant_copy(survey, purposes_in_use(sections), parts_of(sections)).rows)
  expect lines[2..2 + both_choices.size] == both_choices
  expect lines[lines.size - 6..] == [
    "Custodian 2 (Part A)", "Ring 555",
    "Custodian 3 (Part B)", "Ring 3",
    "Custodian 1 (Consent page)", "Ring 1",
  ]
}

test "long words for Yes and No go below the purpose, and aren't cut short" {
  var survey = two_purposes()
  survey.own_wording[:yes] = "Yes, I agree to this use of my answers"
  sections = sections_of(survey)
  lines = read_rows(consent_page(survey, purposes_in_use(sections), parts_of(sections)).rows)
  expect lines[5..7] == ["(1) Purpose 3", "[ ] Yes, I agree to this use of my answers [ ] No"]
}

test "a Yes that's too long for one line is wrapped, and each box still has its own words" {
  var survey = two_purposes()
  survey.own_wording[:yes] = "{"m".repeat(30)} {"w".repeat(40)}"
  sections = sections_of(survey)
  lines = read_rows(consent_page(survey, purposes_in_use(sections), parts_of(sections)).rows)
  expect lines[5..9] == ["(1) Purpose 3", "[ ] {"m".repeat(30)}", "w".repeat(40), "[ ] No"]
}
