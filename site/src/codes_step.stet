// The tab for the consent page's keeper: what has been printed, and what has come back.
import ./backups { Backups }
import ./handouts { Handouts }
import ./lookup { Lookup, Search, focus_code_field }
import ./print_runs { PrintRuns }

pub view CodesStep() {
  var search = Search {}

  fn look_up(code: Str) {
    @search = Search { typed: code }
    focus_code_field()
  }

  <Lookup search={edit @search}/>
  <PrintRuns/>
  <Handouts/>
  <Backups on.look_up={look_up(value)}/>
}
