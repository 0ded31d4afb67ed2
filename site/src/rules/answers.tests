import ./fixtures { block, read_rows, survey_of }
import ./labels { label_for }
import ./plan { parts_of, purposes_in_use, sections_of }
import ./survey { Block }

fn first_part(survey: Survey) -> List<Text> {
  sections = sections_of(survey)
  part = parts_of(sections)[0]
  read_rows(column_for(part, label_for(part, 0, survey), purposes_in_use(sections), survey).rows)
}

fn set_alone(question: Question) -> List<Text> {
  first_part(survey_of([Block { ..block(1, 1, 1), questions: [question] }]))[3..]
}

test "questions are numbered through a part, and each shows its purpose's number" {
  only_if = "Answer only if you ticked Yes for this purpose on the consent page."
  expect first_part(survey_of([block(1, 3, 1), block(2, 1, 2), block(3, 2, 1)])) == [
    "Block 1", "(1) Purpose 3", only_if, "A1 (1) Question of block 1", "___",
    "Block 3", "(3) Purpose 2", only_if, "A2 (3) Question of block 3", "___",
  ]
}

test "each kind of question gets its own space for the answer" {
  asked = Question { id: 1, prompt: "Why?", lines: 2, options: "Āe\nKāo" }
  expect set_alone(asked) == ["A1 (1) Why?", "___", "___"]
  expect set_alone(Question { ..asked, kind: :drawing }) == ["A1 (1) Why?", "frame of 16"]
  expect set_alone(Question { ..asked, kind: :tick_one })[1..] == ["Tick one.", "[ ] Āe [ ] Kāo"]
}

test "options that don't fit on one line go one below another" {
  long = "m".repeat(30)
  asked = Question { id: 1, prompt: "Why?", kind: :tick_any, options: "{long}\n{long}" }
  expect set_alone(asked)[1..] == ["Tick all that apply.", "[ ] {long}", "[ ] {long}"]
}

test "a keeping period that's too long for the label is written out in full" {
  sentence = "For as long as the whānau agrees at its yearly hui that it should be kept here."
  keeping = List.filled(12, sentence).join(" ")
  lines = first_part(survey_of([block(1, 1, 1, keeping: keeping)]))
  expect lines.join(" ").starts_with("How long: {keeping} Block 1")
}
