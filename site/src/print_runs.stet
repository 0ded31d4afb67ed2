// The table of print runs, each with its codes to download and a button to remove it.
import browser
import fields
import locale
import extra/data_table
import ./lookup { why_earlier_runs_differ }
import ./records
import ./removal
import ./rules/register { Run }

// Runs are numbered from 1, in the order that this browser got them.
data RunRow { number: Int, title: Text, day: Text, forms: Int, recorded: Text, codes: List<Text> }

RunRow is fields.Fields

const columns = [
  data_table.column("title", "Survey", sortable: false),
  data_table.column("day", "Printed", sortable: false),
  data_table.column("forms", "Forms", sortable: false, numeric: true),
  data_table.column("recorded", "Recorded", sortable: false),
  data_table.column("download", "Codes", has_data: false),
  data_table.actions_column("Actions", width: 68),
]

live rows = newest_first()

// A backup may have added older runs after newer ones.
fn newest_first() -> List<RunRow> {
  runs = records.register.runs
  (codes, recorded) = (records.register.codes_by_run(), records.register.recorded_by_run())
  List
    .filled_by(runs.size, at => at)
    .sorted_by(at => runs[at].day)
    .reversed()
    .map(at => row_for(at + 1, runs[at], codes[at], recorded[at]))
}

fn row_for(number: Int, run: Run, codes: [Text], recorded: Int) -> RunRow {
  RunRow {
    number,
    title: records.versions.name_of_run(run).plain(),
    day: locale.date(run.day),
    forms: codes.size,
    recorded: if run.edition is none { "Earlier run" } else { "{recorded} of {codes.size}" },
    codes,
  }
}

fn download_codes(row: RunRow) {
  lines = row.codes.map(code => "{code}\n")
  Files.download(File([lines.join("")], "codes-{row.number}.txt"))
}

pub view PrintRuns() {
  live table = data_table.table(@rows, row => "{row.number}", columns)

  <h2 id="print-runs" tabindex="-1">"Print runs"</h2>
  if @rows.is_empty() {
    <p class="empty">"No forms have been printed yet."</p>
  } else {
    <data_table.Table table={@table} label="Print runs" class="runs">
      view cell(row, field) {
        if field == "download" {
          <button
            class="link"
            aria-label="Download the codes of run {row.number}"
            on.click={download_codes(row)}
          >
            "Download"
          </button>
        } else if field == "actions" {
          <button
            class="link"
            aria-label="Remove run {row.number}"
            on.click={removal.remove_run_of(row.codes[0])}
          >
            "Remove"
          </button>
        } else {
          {@table.cell_text(row, field)}
        }
      }
    </data_table.Table>
    if @table.page_count > 1 { <data_table.Footer table={@table}/> }
    if records.register.runs.any(run => run.edition is none) {
      <p class="lead">{why_earlier_runs_differ}</p>
    }
    <p class="lead">
      "A code is never given out again, even if its print was canceled or its run is removed."
    </p>
  }
}
