// Chooses the paper, and prints once nothing is left to mend.
import icons { Icon }
import ./draft
import ./navigation
import ./press { FormCount, most_forms }
import ./rules/paper { Paper, Sides }
import ./rules/problems { Problem }

var count: FormCount? = 10

pub view PrintStep() {
  if not draft.problems.is_empty() { <Problems/> }
  <PaperFields/>
  <h2>"Print"</h2>
  <ol class="checklist">
    <li>{printer_setting(draft.survey.sides)}</li>
    <li>
      "Try a sample first. Hold it to the light, and check that each part has the same letter on both sides, or a blank back."
    </li>
    <li>
      "Leave the printer's Copies at 1, and don't photocopy a form or print a saved PDF twice. That would put one code on two forms."
    </li>
  </ol>
  <form class="order" on.submit={if @count is some(forms) { press.print_forms(forms) }}>
    <label>"How many forms?" <input inputmode="numeric" value={edit @count}/></label>
    <button type="button" on.click={press.print_sample()}>"Print a sample"</button>
    <button class="primary" disabled={@count is none or not draft.problems.is_empty()}>
      <Icon name={icons.printer}/>"Print forms"
    </button>
    <small role="status">
      if @count is some(forms) {
        "That's {(forms * draft.form.sheets.size).with_noun("sheet", "sheets")} of {draft.survey.paper.label}, with a new code for each form."
      } else {
        "Print from 1 to {most_forms} at a time."
      }
    </small>
  </form>
}

table printer_setting(sides: Sides) -> Str {
  :long_edge   => "Set the printer to two-sided, flipped on the long edge."
  :short_edge  => "Set the printer to two-sided, flipped on the short edge."
  :fronts_only => "Every second page is blank, so any printer setting is safe. On a one-sided printer, you can print just the odd pages."
}

view PaperFields() {
  <div class="paper">
    <label>
      "Paper"
      <select value={draft.survey.paper} on.change={draft.change(it => it.paper = value)}>
        for paper in Paper.all { <option value={paper.name}>{paper.label}</option> }
      </select>
    </label>
    <label>
      "Sides"
      <select value={draft.survey.sides} on.change={draft.change(it => it.sides = value)}>
        for sides in Sides.all { <option value={sides.name}>{sides.label}</option> }
      </select>
    </label>
  </div>
  <label>
    <input
      type="checkbox"
      role="switch"
      checked={draft.survey.has_whole_sheets}
      on.change={draft.change(it => it.has_whole_sheets = checked)}
    />
    "Give each part whole sheets, with no cutting"
  </label>
}

view Problems() {
  <div class="problems" role="group" aria-label="To mend">
    <b>"Before these forms can be printed"</b>
    <ul>
      for at, problem in draft.problems key at {
        <li>
          <button class="link" on.click={go_to_mend(problem)}>
            {problem.explain(draft.survey)}
          </button>
        </li>
      }
    </ul>
  </div>
}

fn go_to_mend(problem: Problem) {
  match problem {
    :no_title => navigation.go_to(:questions, focus: "survey-title")
    :no_blocks => navigation.go_to(:questions, focus: "add-block")
    :no_consent_keeper => navigation.go_to(:custodians, focus: "consent-keeper")
    :no_contact(custodian) => navigation.go_to(:custodians, focus: "contact-{custodian.id}")
    :twin_custodians(_) => navigation.go_to(:custodians, focus: "add-custodian")
    :twin_purposes(_) => navigation.go_to(:purposes, focus: "add-purpose")
    :twin_answers => navigation.go_to(:wording, focus: "phrase-no")
    :wordless(phrase) | :reversed(phrase) =>
      navigation.go_to(:wording, focus: "phrase-{phrase.name}")
    :unfinished(block) => {
      navigation.show_block(block.id)
      Window.focus("block-title")
    }
  }
}
