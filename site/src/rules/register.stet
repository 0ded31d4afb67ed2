// Every code that has been given to a form. Nothing is ever taken out, even for a print that was
// canceled, since the page can't know what came out of the printer.
import json { Json }
import time
import ./plan { has_no_repeats }

// One press of Print. `holders` says in words who had each part, as the survey stood then.
pub data Run is Json { title: Text, day: time.Date, holders: List<Text> }

// `issued` has the index of each code's run.
pub type Register { pub readonly runs: List<Run> = [], pub readonly issued: Map<Text, Int> = Map() }
  claim every _, index in @issued { 0 <= index < @runs.size }

pub Register is Json

pub fn Register.new() -> Register { Register {} }

// Records a run that has one form for each code. Returns false if a code would be on two forms.
pub fn Register.record(edit self, run: Run, codes: [Text]) -> Bool {
  spec are_unused = every code in codes { not (old @issued).has(code) }
  claim result == (are_unused and has_no_repeats(codes))
  claim if result {
    every code in codes { @issued.get(code) == old @runs.size }
  }

  claim if result { @runs == old @runs + [run] } else { identical(self, old self) }
  claim every code, index in old @issued { @issued.get(code) == index }

  for at, code in codes {
    if @issued.has(code) or codes[..at].has(code) { return false }
  }

  @runs.push(run)
  for code in codes { @issued[code] = @runs.size - 1 }
  true
}

pub fn Register.codes_of(self, run_index: Int) -> List<Text> {
  @issued.filter((_, index) => index == run_index).keys()
}
