// What the editor is showing.

pub table Step | label: Str {
  questions    | "Questions"
  purposes     | "Purposes"
  custodians   | "Custodians"
  wording      | "Wording"
  print        | "Print"
  codes        | "Codes"
}

pub var step = Step.questions
pub var open_block: Int? = none

pub fn go_to(next: Step, focus: Str? = none) {
  @step = next
  if focus is some(id) { Window.focus(id) }
}

pub fn show_block(id: Int?) {
  @step = :questions
  @open_block = id
}
