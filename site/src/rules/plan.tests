import ./fixtures { block, survey_of }

test "a block stays off the paper until it has a purpose, a custodian, a period and a question" {
  survey = survey_of([
    block(1, none, 1),
    block(2, 4, 1),
    block(3, 9, 1),
    block(4, 1, none),
    block(5, 1, 4),
    block(6, 1, 1, keeping: " "),
    Block { ..block(7, 1, 1), questions: [] },
    block(8, 1, 1),
  ])
  expect sections_of(survey).map(section => section.block.id) == [8]
}

test "a purpose is listed once, and only if a question is asked for it" {
  unasked = Block { ..block(4, 2, 1), questions: [] }
  survey = survey_of([block(1, 3, 1), block(2, 1, 2), block(3, 3, 2), unasked])
  expect purposes_in_use(sections_of(survey)).map(purpose => purpose.id) == [3, 1]
}

test "blocks share a part only if they have the same custodian and keeping period" {
  survey = survey_of([
    block(1, 1, 2),
    block(2, 1, 1),
    block(3, 2, 2, keeping: "A year "),
    block(4, 1, 2, keeping: "Always"),
  ])
  parts = parts_of(sections_of(survey))
  expect parts.map(part => part.sections.map(section => section.block.id)) == [[1, 3], [2], [4]]
}
