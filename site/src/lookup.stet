// The register of codes: what has been printed, who has the parts of any one form, and what has
// come back.
import browser
import fields
import locale
import extra/data_table
import ./backups { Backups }
import ./handouts { Handouts }
import ./recording { Choices, Withdrawals }
import ./records
import ./removal
import ./rules/codes { Misreading, read_code }
import ./rules/register { Run }

data RunRow { number: Int, title: Text, day: Text, forms: Int, recorded: Text }

RunRow is fields.Fields

type Finding =
  | nothing_typed
  | misread(Misreading)
  | unknown(code: Text)
  | removed(code: Text)
  | found(code: Text, run: Run)

const why_earlier_runs_differ = "An earlier run takes no choices or withdrawals, and has no lists. It was printed by an earlier version of this page, which didn't remember its purposes and questions."

const columns = [
  data_table.column("title", "Survey", sortable: false),
  data_table.column("day", "Printed", sortable: false),
  data_table.column("forms", "Forms", sortable: false, numeric: true),
  data_table.column("recorded", "Recorded", sortable: false),
  data_table.column("number", "Codes", sortable: false),
  data_table.actions_column("Actions", width: 68),
]

live run_codes = records.register.codes_by_run()

// Newest first, though a backup may have added older runs after newer ones.
live rows = List
  .filled_by(records.register.runs.size, index => {
    run = records.register.runs[index]
    forms = @run_codes[index].size
    count = @run_codes[index].count(code => records.register.choices.has(code))
    recorded = if run.edition is none { "Earlier run" } else { "{count} of {forms}" }
    title = records.versions.name_of_run(run).plain()
    RunRow { number: index + 1, title, day: locale.date(run.day), forms, recorded }
  })
  .sorted_by(row => records.register.runs[row.number - 1].day)
  .reversed()

fn download_codes(number: Int) {
  lines = @run_codes[number - 1].map(code => "{code}\n")
  Files.download(File([lines.join("")], "codes-{number}.txt"))
}

pub view Lookup() {
  var typed = ""
  var just_saved: Text? = none
  live finding = look_up(@typed)
  live table = data_table.table(@rows, row => "{row.number}", columns)

  fn start_on(code: Str, saved: Text? = none) {
    @typed = code
    @just_saved = saved
    Window.focus("form-code")
  }

  <p class="lead">
    "When a form comes back, look up its code to record its choices. When someone asks to see or withdraw their answers, the code on their copy says who to go to."
  </p>
  <label>
    "Look up a code"
    <input
      id="form-code"
      class="code"
      placeholder="XXXXX-XXXXX"
      autocomplete="off"
      spellcheck="false"
      value={edit @typed}
      on.input={@just_saved = none}
      on.keydown.enter.prevent={Window.focus("purpose-1")}
    />
  </label>
  <div class="finding" role="status">
    if @just_saved is some(code) and records.register.choices.has(code) {
      <p>"The choices for " <b>{code}</b> " are saved."</p>
    }
    <Found finding={@finding}/>
  </div>
  if @finding is :found(code, run) and run.edition is some(edition) {
    recorded = copy records.register.choices.get(code)
    // The marks start over if another tab records this form.
    <Choices
      key={(code, copy recorded)}
      code={code}
      edition={edition}
      recorded={recorded}
      on.save={start_on("", saved: code)}
    />
  }
  if @finding is :found(code, _) | :removed(code) | :unknown(code) {
    <Withdrawals key={code} code={code}/>
  }
  <h2 id="print-runs" tabindex="-1">"Print runs"</h2>
  if @rows.is_empty() {
    <p class="empty">"No forms have been printed yet."</p>
  } else {
    <data_table.Table table={@table} label="Print runs" class="runs">
      view cell(row, field) {
        if field == "number" {
          <button
            class="link"
            aria-label="Download the codes of run {row.number}"
            on.click={download_codes(row.number)}
          >
            "Download"
          </button>
        } else if field == "actions" {
          <button
            class="link"
            aria-label="Remove run {row.number}"
            on.click={removal.remove_run_of(@run_codes[row.number - 1][0])}
          >
            "Remove"
          </button>
        } else {
          {@table.cell_text(row, field)}
        }
      }
    </data_table.Table>
    if @table.page_count > 1 { <data_table.Footer table={@table}/> }
    if records.register.runs.any(run => run.edition is none) {
      <p class="lead">{why_earlier_runs_differ}</p>
    }
    <p class="lead">
      "A code is never given out again, even if its print was canceled or its run is removed."
    </p>
  }
  <Handouts/>
  <Backups on.look_up={start_on(value)}/>
}

fn look_up(typed: Str) -> Finding {
  if typed.is_blank() { return :nothing_typed }
  code = read_code(typed) catch misreading { return :misread(misreading) }
  if records.register.standing_of(code) is :removed { return :removed(code) }
  run = records.register.run_of(code) else return :unknown(code)
  :found(code, run)
}

view Found(finding: Finding) {
  match finding {
    :nothing_typed => {}
    :misread(:wrong_length) => <p>"A code has ten letters and digits."</p>
    :misread(:strange_symbol(symbol)) => <p>"No code has “{symbol}” in it."</p>
    :misread(:fails_check) => <p>
      "That isn't a real code. Check for a letter that was misread, or two that were swapped."
    </p>
    :unknown(code) => <p>"{code} looks right, but this browser has no record of printing it."</p>
    :removed(code) => <p>"{code} belongs to no run that's listed here. Its run was removed."</p>
    :found(code, run) => {
      <p>
        <b>{code}</b>
        " is a form of {records.versions.name_of_run(run).quoted()}, printed on {locale.date(run.day)}."
      </p>
      <ul>
        for at, holder in run.holders key at { <li>{holder}</li> }
      </ul>
      if run.edition is none { <p>{why_earlier_runs_differ}</p> }
    }
  }
}
