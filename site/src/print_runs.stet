// The table of print runs, each with its codes to download and a button to remove it.
import browser
import fields
import locale
import extra/data_table
import ./lookup { why_earlier_runs_differ }
import ./records
import ./removal

// `index` is the run's among the register's, which has them in the order that this browser got
// them.
data RunRow { index: Int, title: Text, day: Text, forms: Int, recorded: Text }

RunRow is fields.Fields

// What a row's buttons and its file of codes call the run.
fn RunRow.number(self) -> Int { @index + 1 }

const columns = [
  data_table.column("title", "Survey", sortable: false),
  data_table.column("day", "Printed", sortable: false),
  data_table.column("forms", "Forms", sortable: false, numeric: true),
  data_table.column("recorded", "Recorded", sortable: false),
  data_table.column("download", "Codes", numeric: true, has_data: false),
  data_table.actions_column("Actions", width: 68),
]

live run_codes = records.register.codes_by_run()
live recorded_counts = records.register.recorded_by_run()

// Newest first, though a backup may have added older runs after newer ones.
live rows = List
  .filled_by(records.register.runs.size, index => {
    run = records.register.runs[index]
    (forms, count) = (@run_codes[index].size, @recorded_counts[index])
    recorded = if run.edition is none { "Earlier run" } else { "{count} of {forms}" }
    title = records.versions.name_of_run(run).plain()
    RunRow { index, title, day: locale.date(run.day), forms, recorded }
  })
  .sorted_by(row => records.register.runs[row.index].day)
  .reversed()

fn download_codes(row: RunRow) {
  lines = @run_codes[row.index].map(code => "{code}\n")
  Files.download(File([lines.join("")], "codes-{row.number()}.txt"))
}

fn remove(row: RunRow) { removal.remove_run_of(@run_codes[row.index][0]) }

pub view PrintRuns() {
  live table = data_table.table(@rows, row => "{row.index}", columns)

  <h2 id="print-runs" tabindex="-1">"Print runs"</h2>
  if @rows.is_empty() {
    <p class="empty">"No forms have been printed yet."</p>
  } else {
    <data_table.Table table={@table} label="Print runs" class="runs">
      view cell(row, field) {
        if field == "download" {
          <button
            class="link"
            aria-label="Download the codes of run {row.number()}"
            on.click={download_codes(row)}
          >
            "Download"
          </button>
        } else if field == "actions" {
          <button class="link" aria-label="Remove run {row.number()}" on.click={remove(row)}>
            "Remove"
          </button>
        } else {
          {@table.cell_text(row, field)}
        }
      }
    </data_table.Table>
    if @table.page_count > 1 { <data_table.Footer table={@table}/> }
    if records.register.runs.any(run => run.edition is none) {
      <p class="lead">{why_earlier_runs_differ}</p>
    }
    <p class="lead">
      "A code is never given out again, even if its print was canceled or its run is removed."
    </p>
  }
}
