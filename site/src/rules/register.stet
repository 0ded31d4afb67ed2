// The record of what has been printed and what has come back: the runs, their forms' codes, and
// each form's choices and withdrawals. No code is ever forgotten, even if its print was canceled or
// its run is removed, since the page can't know what came out of the printer.
//
// standing.stet has the states that a code can be in, and the removal of a run. merging.stet adds
// one register to another.
import json { Json }
import time
import ./edition { Edition }
import ./plan { has_no_repeats }

part merging, standing

// One press of Print. `holders` says in words who had each part, as the survey stood then. A run
// that the page's first build printed has no edition, and the page calls it an earlier run.
pub data Run is Json { title: Text, day: time.Date, holders: List<Text>, edition: Edition? = none }

// Two registers give this code to different runs.
pub data Clash { code: Text }

// `part` is an index among the parts of the form's edition.
pub data Withdrawal is Json { code: Text, part: Int }

// `issued` has the index of each code's run. For a form whose choices are recorded, `choices` has
// the numbers of the purposes that were ticked Yes. `removed` and `once_removed` are how a code's
// standing is saved, so ask `standing_of` about a code.
pub type Register {
  pub readonly runs: List<Run> = [],
  pub readonly issued: Map<Text, Int> = Map(),
  pub readonly choices: Map<Text, List<Int>> = Map(),
  pub readonly withdrawals: Set<Withdrawal> = Set(),
  pub readonly removed: Set<Text> = Set(),
  pub readonly once_removed: Set<Text> = Set(),
}
  claim every _, index in @issued { 0 <= index < @runs.size }
  claim every code in @removed { not @issued.has(code) }
  claim every method { @remembers(old self) }
  claim every method except [remove_run_of] { @keeps(old self) }

pub Register is Json

// No code or withdrawal has been lost, and no removal has been forgotten.
pub spec fn Register.remembers(self, earlier: Register) -> Bool {
  (every code, _ in earlier.issued { @issued.has(code) or @removed.has(code) })
    and (every code in earlier.removed { @issued.has(code) or @removed.has(code) })
    and (every code: Text { not earlier.was_removed(code) or @was_removed(code) })
    and every it in earlier.withdrawals { @withdrawals.has(it) }
}

// Nor has any run been removed, or any form had its edition changed or its choices erased.
pub spec fn Register.keeps(self, earlier: Register) -> Bool {
  @remembers(earlier)
    and (every code, index in earlier.issued { @issued.get(code) == index })
    and (every at, run in earlier.runs {
      at < @runs.size and (run.edition is none or @runs[at] == run)
    })
    and every code, _ in earlier.choices { @choices.has(code) }
}

pub fn Register.new() -> Register { Register {} }

// Records a run that has one form for each code. Returns false if a code would be on two forms.
pub fn Register.record(edit self, run: Run, codes: [Text]) -> Bool {
  spec are_unused = every code in codes {
    not (old @issued).has(code) and not (old @removed).has(code)
  }

  claim result == (are_unused and has_no_repeats(codes))
  claim if result {
    every code in codes { @issued.get(code) == old @runs.size }
  }

  claim if result { @runs == old @runs + [run] } else { identical(self, old self) }
  claim every code, index in old @issued { @issued.get(code) == index }
  claim @choices == old @choices and @withdrawals == old @withdrawals

  for at, code in codes {
    if @issued.has(code) or @removed.has(code) or codes[..at].has(code) { return false }
  }

  @runs.push(run)
  for code in codes { @issued[code] = @runs.size - 1 }
  true
}

pub fn Register.run_of(self, code: Str) -> read Run? { @runs[try @issued.get(code)] }

pub fn Register.edition_of(self, code: Str) -> read Edition? { (try @run_of(code)).edition }

// Records a form's choices, in place of any that it had. Returns false if it can't take any.
pub fn Register.choose(edit self, code: Str, yes: [Int]) -> Bool {
  claim result == (old @edition_of(code) is not none)
  claim if result { @choices.get(code) == yes } else { identical(self, old self) }
  claim every other: Text {
    other == code or @choices.get(other) == old @choices.get(other)
  }

  if @edition_of(code) is none { return false }
  @choices[code] = yes
  true
}

// Withdraws some of a form's parts, for good. Returns false if it can't take a withdrawal.
pub fn Register.withdraw(edit self, code: Str, parts: [Int]) -> Bool {
  // A removed run can come back, so its forms take withdrawals as a listed run's do.
  claim result == (old @edition_of(code) is not none or old @removed.has(code))
  claim every it: Withdrawal {
    @withdrawals.has(it)
      == (old @withdrawals.has(it) or (result and it.code == code and parts.has(it.part)))
  }

  if @edition_of(code) is none and @standing_of(code) is not :removed { return false }
  for part in parts { @withdrawals.add(Withdrawal { code, part }) }
  true
}

pub fn Register.is_withdrawn(self, code: Str, part: Int) -> Bool {
  @withdrawals.has(Withdrawal { code, part })
}

// How many of each run's forms have choices recorded.
pub fn Register.recorded_by_run(self) -> List<Int> {
  claim result.size == @runs.size
  claim every at, count in result {
    count == @choices.count((code, _) => @issued.get(code) == at)
  }

  var counts = List.filled(@runs.size, 0)
  for code, _ in @choices {
    invariant every at, count in counts {
      count + _rest.keys().count(it => @issued.get(it) == at)
        == @choices.count((it, _) => @issued.get(it) == at)
    }

    if @issued.get(code) is some(run) { counts[run] += 1 }
  }

  counts
}

// How many forms would have their choices erased if this code's run were removed.
pub fn Register.recorded_in_run_of(self, code: Str) -> Int {
  run = @issued.get(code) else return 0
  @recorded_by_run()[run]
}

// Each run's codes, in sorted order.
pub fn Register.codes_by_run(self) -> List<List<Text>> {
  claim result.size == @runs.size
  claim every at, own in result {
    every code: Text { own.has(code) == (@issued.get(code) == at) }
  }

  var codes = List.filled(@runs.size, List<Text>())
  for code, index in @issued {
    invariant every at, own in codes {
      every it: Text { own.has(it) == (@issued.get(it) == at and not _rest.has(it)) }
    }

    codes[index].push(code)
  }

  codes.map(own => own.sorted())
}

// As much as the page's first build knows how to keep (older_builds.stet).
pub fn Register.runs_and_codes(self) -> Register {
  Register {
    runs: @runs.map(run => Run { ..run, edition: none }),
    issued: @issued,
    choices: Map(),
    withdrawals: Set(),
    removed: Set(),
    once_removed: Set(),
  }
}
