// Records what comes back for one form.
import widgets/dialog
import ./records
import ./rules/edition { Edition }
import ./rules/labels { letter_for }

pub fn focus_first_choice() { Window.focus("purpose-1") }

pub view Choices(code: Text, edition: Edition, recorded: List<Int>?, on.save) {
  var marks = List.filled_by(edition.purposes.size, at => recorded is some(yes) and yes.has(at + 1))
  var has_failed = false

  fn save() {
    var yes = List<Int>()
    for at, is_marked in @marks {
      if is_marked { yes.push(at + 1) }
    }

    @has_failed = not records.choose(code, yes)
    if not @has_failed { on.save() }
  }

  <form class="choices" on.submit={save()}>
    <fieldset>
      <legend>"Which purposes were ticked Yes?"</legend>
      <p class="standing">
        if recorded is some(yes) {
          "This form is already recorded, as {in_words(edition, yes)}. Saving again corrects its choices."
        } else {
          "This form isn't recorded yet. Anything that you don't mark counts as No."
        }
      </p>
      for at, purpose in edition.purposes key at {
        <label>
          <input type="checkbox" id="purpose-{at + 1}" checked={edit @marks[at]}/>
          "{at + 1}. {purpose}"
        </label>
      }
    </fieldset>
    if @has_failed {
      <p class="alert danger" role="alert">
        "These choices weren't saved, since this browser couldn't store them."
      </p>
    }
    <button class="primary">"Save choices"</button>
  </form>
}

fn in_words(edition: Edition, yes: [Int]) -> Text {
  List.filled_by(edition.purposes.size, at => if yes.has(at + 1) { "Yes" } else { "No" }).join(", ")
}

// This is drawn for any code, so that it can still report a failure if the form's run goes while
// the question is open.
pub view Withdrawals(code: Text) {
  var has_failed = false

  action withdraw(what: Text, parts: List<Int>) {
    skip if running

    is_sure = await dialog.confirm(
      "Withdraw {what} of {code}?",
      detail: "This is final. Neither Undo nor a later Yes brings it back.",
      accept: "Withdraw",
      is_destructive: true,
    )
    if is_sure { @has_failed = not records.withdraw(code, parts) }
  }

  if records.register.edition_of(code) is some(edition) {
    kept = List
      .filled_by(edition.parts.size, part => part)
      .filter(part => not records.register.is_withdrawn(code, part))
    <section class="withdrawals" aria-label="Withdrawals" tabindex="-1">
      <ul>
        for at, part in edition.parts key at {
          letter = letter_for(at)
          <li>
            <span>"Part {letter}: {part.custodian}"</span>
            if kept.has(at) {
              <button class="small" on.click={withdraw("part {letter}", [at])}>
                "Withdraw part {letter}"
              </button>
            } else {
              <span class="badge danger">"Withdrawn"</span>
            }
          </li>
        }
      </ul>
      if not kept.is_empty() {
        <button on.click={withdraw("all", kept)}>"Withdraw the whole form"</button>
      }
    </section>
  }
  if @has_failed {
    <p class="alert danger" role="alert">
      "That withdrawal wasn't saved, since this browser couldn't store it."
    </p>
  }
}
