// Finds one form by its code, to see who has its parts and to record what has come back.
import locale
import ./recording { Choices, Withdrawals, focus_first_choice }
import ./records
import ./rules/codes { Misreading, read_code }
import ./rules/register { Run }

type Finding =
  | nothing_typed
  | misread(Misreading)
  | unknown(code: Text)
  | removed(code: Text)
  | found(code: Text, run: Run)

pub const why_earlier_runs_differ = "An earlier run takes no choices or withdrawals, and has no lists. It was printed by an earlier version of this page, which didn't remember its purposes and questions."

pub fn focus_code_field() { Window.focus("form-code") }

// `just_saved` is the form whose choices were saved just before the field was emptied. These
// aren't `edit` parameters, since those made every save a tenth slower.
pub view Lookup(typed: Text, just_saved: Text?, on.enter_code: Text, on.save: Text) {
  live finding = look_up(typed)

  <p class="lead">
    "When a form comes back, look up its code to record its choices. When someone asks to see or withdraw their answers, the code on their copy says who to go to."
  </p>
  <label>
    "Look up a code"
    <input
      id="form-code"
      class="code"
      placeholder="XXXXX-XXXXX"
      autocomplete="off"
      spellcheck="false"
      value={typed}
      on.input={on.enter_code(value)}
      on.keydown.enter.prevent={focus_first_choice()}
    />
  </label>
  <div class="finding" role="status">
    if just_saved is some(code) and records.register.choices.has(code) {
      <p>"The choices for " <b>{code}</b> " are saved."</p>
    }
    <Found finding={@finding}/>
  </div>
  if @finding is :found(code, run) and run.edition is some(edition) {
    recorded = copy records.register.choices.get(code)
    // The marks start over if another tab records this form.
    <Choices
      key={(code, copy recorded)}
      code={code}
      edition={edition}
      recorded={recorded}
      on.save={on.save(code)}
    />
  }
  if @finding is :found(code, _) | :removed(code) | :unknown(code) {
    <Withdrawals key={code} code={code}/>
  }
}

fn look_up(typed: Str) -> Finding {
  if typed.is_blank() { return :nothing_typed }
  code = read_code(typed) catch misreading { return :misread(misreading) }
  if records.register.standing_of(code) is :removed { return :removed(code) }
  run = records.register.run_of(code) else return :unknown(code)
  :found(code, run)
}

view Found(finding: Finding) {
  match finding {
    :nothing_typed => {}
    :misread(:wrong_length) => <p>"A code has ten letters and digits."</p>
    :misread(:strange_symbol(symbol)) => <p>"No code has “{symbol}” in it."</p>
    :misread(:fails_check) => <p>
      "That isn't a real code. Check for a letter that was misread, or two that were swapped."
    </p>
    :unknown(code) => <p>"{code} looks right, but this browser has no record of printing it."</p>
    :removed(code) => <p>"{code} belongs to no run that's listed here. Its run was removed."</p>
    :found(code, run) => {
      <p>
        <b>{code}</b>
        " is a form of {records.versions.name_of_run(run).quoted()}, printed on {locale.date(run.day)}."
      </p>
      <ul>
        for at, holder in run.holders key at { <li>{holder}</li> }
      </ul>
      if run.edition is none { <p>{why_earlier_runs_differ}</p> }
    }
  }
}
