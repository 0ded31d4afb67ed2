// Removes a print run, once it has asked.
import locale
import widgets/dialog
import widgets/toasts
import ./records
import ./rules/register { Register, Run }

// A run is named by one of its codes, since another tab can change its place among the runs.
pub action remove_run_of(code: Text) {
  skip if running

  var is_again = false
  loop {
    register = records.newest()
    index = register.issued.get(code) else return
    (forms, recorded) = (register.codes_by_run()[index].size, register.recorded_in_run_of(code))
    if not await ask(register.runs[index], forms, recorded, is_again) { return }
    match records.remove_run_of(code, recorded) {
      :gone => return Window.focus("print-runs")
      :miscounted => is_again = true
      :unsaved => return toasts.show(
        "That run wasn't removed, since this browser couldn't save the change.",
        kind: :error,
      )
    }
  }
}

fn ask(run: Run, forms: Int, recorded: Int, is_again: Bool) -> Bool {
  why_again = if is_again {
    "Another tab has changed this run, so it hasn't been removed. "
  } else {
    ""
  }

  await dialog.confirm(
    "Remove this run of {records.versions.name_of_run(run).quoted()}?",
    detail: why_again + describe(run, forms, recorded),
    accept: "Remove",
    is_destructive: true,
  )
}

fn describe(run: Run, forms: Int, recorded: Int) -> Text {
  how_many = if recorded == 0 { "none" } else { "{recorded}" }
  "It was printed on {locale.date(run.day)}, and has {forms.with_noun("form", "forms")}, {how_many} with choices recorded. "
    + "Removing it erases its choices and takes its forms off every list. Only a backup can bring it back."
}
