// Starts, opens and saves whole surveys.
import browser
import widgets/dialog
import widgets/toasts
import ./draft
import ./example { example }
import ./navigation
import ./rules/files { file_name, file_text, read_file }
import ./rules/survey { Survey }

// No real survey comes near this, and laying out a much larger one would freeze the page.
const largest_file = 1_000_000

pub action start_afresh() {
  skip if running

  await replace_with(Survey {})
}

pub action show_example() {
  skip if running

  await replace_with(example)
}

pub action open_file(file: File) {
  queue if running

  text = if Files.size(file) <= largest_file { await Files.read_text(file) } else { none }
  survey = read_file(text else "")
    else return toasts.show("That file isn't a survey that this page can open.", kind: :error)

  await replace_with(survey)
}

pub fn save_file() {
  Files.download(File([file_text(draft.survey)], file_name(draft.survey)))
}

// Undo can bring the old survey back, but only until the page is closed, so this asks first.
fn replace_with(take next: Survey) {
  has_own_work = draft.survey != example and draft.survey != Survey {}
  if has_own_work {
    detail = "This browser keeps one survey at a time. To keep this one, save it to a file first."
    if not await dialog.confirm("Replace your survey?", detail: detail, accept: "Replace") {
      return
    }
  }

  draft.change(it => it = copy next)
  navigation.show_block(none)
  Window.focus("survey-title")
}
