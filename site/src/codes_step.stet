// The tab for the consent page's keeper: what has been printed, and what has come back.
import ./backups { Backups }
import ./handouts { Handouts }
import ./lookup { Lookup, focus_code_field }
import ./print_runs { PrintRuns }

pub view CodesStep() {
  var typed = ""
  var just_saved: Text? = none

  fn enter(code: Str, saved: Text? = none) {
    @typed = code
    @just_saved = saved
  }

  fn start_on(code: Str, saved: Text? = none) {
    enter(code, saved: saved)
    focus_code_field()
  }

  <Lookup
    typed={@typed}
    just_saved={@just_saved}
    on.enter_code={enter(value)}
    on.save={start_on("", saved: value)}
  />
  <PrintRuns/>
  <Handouts/>
  <Backups on.look_up={start_on(value)}/>
}
