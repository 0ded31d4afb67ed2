// Removes a print run, once it has asked.
import locale
import widgets/dialog
import widgets/toasts
import ./records
import ./rules/register { Register, Run }

// A run is named by one of its codes, since another tab can change its place among the runs.
pub action remove_run_of(code: Text) {
  skip if running

  register = records.newest()
  index = register.issued.get(code) else return
  forms = register.codes_by_run()[index].size
  if not await ask(register.runs[index], forms, register.recorded_in_run_of(code)) { return }

  if records.remove_run_of(code) {
    Window.focus("print-runs")
  } else {
    toasts.show(
      "That run wasn't removed, since this browser couldn't save the change.",
      kind: :error,
    )
  }
}

fn ask(run: Run, forms: Int, recorded: Int) -> Bool {
  await dialog.confirm(
    "Remove this run of “{run.title}”?",
    detail: describe(run, forms, recorded),
    accept: "Remove",
    is_destructive: true,
  )
}

fn describe(run: Run, forms: Int, recorded: Int) -> Text {
  how_many = if recorded == 0 { "none" } else { "{recorded}" }
  "It was printed on {locale.date(run.day)}, and has {forms.with_noun("form", "forms")}, {how_many} with choices recorded. "
    + "Removing it erases its choices and takes its forms off every list. Only a backup can bring it back."
}
