// Records what comes back for one form.
import ./records
import ./rules/edition { Edition }

pub view Choices(code: Text, edition: Edition, recorded: List<Int>?, on.save) {
  var marks = List.filled_by(edition.purposes.size, at => recorded is some(yes) and yes.has(at + 1))
  var has_failed = false

  fn save() {
    var yes = List<Int>()
    for at, is_marked in @marks {
      if is_marked { yes.push(at + 1) }
    }

    @has_failed = not records.choose(code, yes)
    if not @has_failed { on.save() }
  }

  <form class="choices" on.submit={save()}>
    <fieldset>
      <legend>"Which purposes were ticked Yes?"</legend>
      <p class="standing">
        if recorded is some(yes) {
          "This form is already recorded, as {in_words(edition, yes)}. Saving again corrects its choices."
        } else {
          "This form isn't recorded yet. Anything that you don't mark counts as No."
        }
      </p>
      for at, purpose in edition.purposes key at {
        <label>
          <input type="checkbox" id="purpose-{at + 1}" checked={edit @marks[at]}/>
          "{at + 1}. {purpose}"
        </label>
      }
    </fieldset>
    if @has_failed {
      <p class="alert danger" role="alert">
        "These choices weren't saved, since this browser couldn't store them."
      </p>
    }
    <button class="primary">"Save choices"</button>
  </form>
}

fn in_words(edition: Edition, yes: [Int]) -> Text {
  List.filled_by(edition.purposes.size, at => if yes.has(at + 1) { "Yes" } else { "No" }).join(", ")
}
