// What the editor is showing.

pub table Step | label: Str {
  questions    | "Questions"
  purposes     | "Purposes"
  custodians   | "Custodians"
  wording      | "Wording"
}

pub var step = Step.questions
pub var open_block: Int? = none

pub fn go_to(next: Step) { @step = next }

pub fn show_block(id: Int?) {
  @step = :questions
  @open_block = id
}
