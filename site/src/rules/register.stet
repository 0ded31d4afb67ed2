// Every code that has been given to a form. None is ever forgotten, even if its print was canceled
// or its run is removed, since the page can't know what came out of the printer.
import json { Json }
import time
import ./edition { Edition }
import ./plan { has_no_repeats }

// One press of Print. `holders` says in words who had each part, as the survey stood then. A run
// that an earlier version of the page printed has no edition.
pub data Run is Json { title: Text, day: time.Date, holders: List<Text>, edition: Edition? = none }

// Two registers give this code to different runs.
pub data Clash { code: Text }

// `part` is an index among the parts of the form's edition.
pub data Withdrawal is Json { code: Text, part: Int }

// `issued` has the index of each code's run. For a form whose choices are recorded, `choices` has
// the numbers of the purposes that were ticked Yes. `removed` has the codes whose runs have been
// removed. Their withdrawals stay, since a backup from before a withdrawal can bring a run back.
// `once_removed` has those that are listed again, since a backup can't give back all that a removal
// erased.
pub type Register {
  pub readonly runs: List<Run> = [],
  pub readonly issued: Map<Text, Int> = Map(),
  pub readonly choices: Map<Text, List<Int>> = Map(),
  pub readonly withdrawals: Set<Withdrawal> = Set(),
  pub readonly removed: Set<Text> = Set(),
  pub readonly once_removed: Set<Text> = Set(),
}
  claim every _, index in @issued { 0 <= index < @runs.size }
  claim every code in @removed { not @issued.has(code) }
  claim every method { @remembers(old self) }
  claim every method except [remove_run_of] { @keeps(old self) }

pub Register is Json

// No code or withdrawal has been lost, and no removal has been forgotten.
pub spec fn Register.remembers(self, earlier: Register) -> Bool {
  (every code, _ in earlier.issued { @issued.has(code) or @removed.has(code) })
    and (every code in earlier.removed { @issued.has(code) or @removed.has(code) })
    and (every code: Text { not earlier.was_removed(code) or @was_removed(code) })
    and every it in earlier.withdrawals { @withdrawals.has(it) }
}

// Nor has any run been removed, or any form had its edition changed or its choices erased.
pub spec fn Register.keeps(self, earlier: Register) -> Bool {
  @remembers(earlier)
    and (every code, index in earlier.issued { @issued.get(code) == index })
    and (every at, run in earlier.runs {
      at < @runs.size and (run.edition is none or @runs[at] == run)
    })
    and every code, _ in earlier.choices { @choices.has(code) }
}

pub fn Register.new() -> Register { Register {} }

// Records a run that has one form for each code. Returns false if a code would be on two forms.
pub fn Register.record(edit self, run: Run, codes: [Text]) -> Bool {
  spec are_unused = every code in codes {
    not (old @issued).has(code) and not (old @removed).has(code)
  }

  claim result == (are_unused and has_no_repeats(codes))
  claim if result {
    every code in codes { @issued.get(code) == old @runs.size }
  }

  claim if result { @runs == old @runs + [run] } else { identical(self, old self) }
  claim every code, index in old @issued { @issued.get(code) == index }
  claim @choices == old @choices and @withdrawals == old @withdrawals

  for at, code in codes {
    if @issued.has(code) or @removed.has(code) or codes[..at].has(code) { return false }
  }

  @runs.push(run)
  for code in codes { @issued[code] = @runs.size - 1 }
  true
}

pub fn Register.run_of(self, code: Str) -> read Run? { @runs[try @issued.get(code)] }

pub fn Register.edition_of(self, code: Str) -> read Edition? { (try @run_of(code)).edition }

// Records a form's choices, in place of any that it had. Returns false if it can't take any.
pub fn Register.choose(edit self, code: Str, yes: [Int]) -> Bool {
  claim result == (old @edition_of(code) is not none)
  claim if result { @choices.get(code) == yes } else { identical(self, old self) }
  claim every other: Text {
    other == code or @choices.get(other) == old @choices.get(other)
  }

  if @edition_of(code) is none { return false }
  @choices[code] = yes
  true
}

// Withdraws some of a form's parts, for good. Returns false if it can't take a withdrawal.
pub fn Register.withdraw(edit self, code: Str, parts: [Int]) -> Bool {
  // A removed run can come back, so its forms take withdrawals as a listed run's do.
  claim result == (old @edition_of(code) is not none or old @removed.has(code))
  claim every it: Withdrawal {
    @withdrawals.has(it)
      == (old @withdrawals.has(it) or (result and it.code == code and parts.has(it.part)))
  }

  if @edition_of(code) is none and not @removed.has(code) { return false }
  for part in parts { @withdrawals.add(Withdrawal { code, part }) }
  true
}

pub fn Register.is_withdrawn(self, code: Str, part: Int) -> Bool {
  @withdrawals.has(Withdrawal { code, part })
}

// How many forms would have their choices erased if this code's run were removed.
pub fn Register.recorded_in_run_of(self, code: Str) -> Int {
  run = @issued.get(code) else return 0
  @choices.count((it, _) => @issued.get(it) == run)
}

// Whether this form's run has ever been removed, here or where a backup came from.
pub fn Register.was_removed(self, code: Str) -> Bool {
  @removed.has(code) or @once_removed.has(code)
}

// Removes the run that has this code, if there is one, and erases its forms' choices.
pub fn Register.remove_run_of(edit self, code: Str) {
  claim @is_without_run_of(code, old self)

  gone = copy @issued.get(code) else return
  var issued = Map<Text, Int>()
  for it, index in @issued {
    invariant every other: Text {
      if @issued.get(other) is some(at) and not _rest.has(other) {
        issued.get(other)
            == (if at == gone { none } else if at < gone { some(at) } else { some(at - 1) })
          and @removed.has(other) == (at == gone)
      } else {
        not issued.has(other) and @removed.has(other) == old @removed.has(other)
      }
    }

    if index == gone {
      @removed.add(it)
    } else {
      issued[it] = if index < gone { index } else { index - 1 }
    }
  }

  @choices.retain((it, _) => @issued.get(it) != gone)
  @issued = issued
  _ = @runs.remove(gone)
}

// That run and its choices are gone, and every other form is as it was.
pub spec fn Register.is_without_run_of(self, code: Str, earlier: Register) -> Bool {
  gone = earlier.issued.get(code) else return self == earlier
  @runs == earlier.runs[..gone] + earlier.runs[gone + 1..]
    and @withdrawals == earlier.withdrawals
    and every it: Text {
      if earlier.issued.get(it) == gone {
        @removed.has(it) and not @issued.has(it) and not @choices.has(it)
      } else {
        @issued.get(it) == earlier.issued.get(it).map(at => if at < gone { at } else { at - 1 })
          and @choices.get(it) == earlier.choices.get(it)
          and @removed.has(it) == earlier.removed.has(it)
      }
    }
}

pub fn without_runs_of(take register: Register, codes: Set<Text>) -> Register {
  claim every code in codes { not result.issued.has(code) }

  for code in codes { register.remove_run_of(code) }
  register
}

// Each run's codes, in sorted order.
pub fn Register.codes_by_run(self) -> List<List<Text>> {
  claim result.size == @runs.size
  claim every at, own in result {
    every code: Text { own.has(code) == (@issued.get(code) == at) }
  }

  var codes = List.filled(@runs.size, List<Text>())
  for code, index in @issued {
    invariant every at, own in codes {
      every it: Text { own.has(it) == (@issued.get(it) == at and not _rest.has(it)) }
    }

    codes[index].push(code)
  }

  codes.map(own => own.sorted())
}

// As much as the earlier version of the page knows how to keep.
pub fn Register.runs_and_codes(self) -> Register {
  Register {
    runs: @runs.map(run => Run { ..run, edition: none }),
    issued: @issued,
    choices: Map(),
    withdrawals: Set(),
    removed: Set(),
    once_removed: Set(),
  }
}

// Adds what another register has. A run is known by its codes, so none is doubled, and it's listed
// if either side lists it. Returns the codes whose choices differ on the two sides.
pub fn Register.merge(edit self, other: Register) -> List<Text> {
  claim if (any code, _ in other.issued { old @differs_on(code, other) }) { fails }
  claim if fails { identical(self, old self) }
  claim if succeeds { @has_forms_of(other) and @remembers(other) }
  claim every code, _ in @issued { old @issued.has(code) or other.issued.has(code) }
  claim if (every code, _ in other.issued { old @issued.has(code) }) {
    @runs.size == old @runs.size
  }

  claim if succeeds {
    every it: Withdrawal {
      @withdrawals.has(it) == (old @withdrawals.has(it) or other.withdrawals.has(it))
    }
  }

  claim if succeeds {
    every code: Text {
      is_agreed(@choices.get(code), old @choices.get(code), other.choices.get(code))
        and result.has(code) == are_at_odds(old @choices.get(code), other.choices.get(code))
    }
  }

  if @clash_with(other) is some(code) { fail Clash { code } }
  @add_runs(other)
  @add_removed(other.removed)
  @add_once_removed(other.once_removed)
  for withdrawal in other.withdrawals { @withdrawals.add(withdrawal) }
  @add_choices(other)
}

// Both know the code, but its run was printed differently, or has other forms in it.
spec fn Register.differs_on(self, code: Text, other: Register) -> Bool {
  ours = @issued.get(code) else return false
  theirs = other.issued.get(code) else return false
  (here, there) = (@runs[ours], other.runs[theirs])
  (here.title, here.day, here.holders) != (there.title, there.day, there.holders)
    or (here.edition is some(mine) and there.edition is some(yours) and mine != yours)
    or any it: Text {
      (@issued.get(it) == ours) != (other.issued.get(it) == theirs)
    }
}

// Each of the other's codes is known, with the edition that it has there.
spec fn Register.has_forms_of(self, other: Register) -> Bool {
  every code, index in other.issued { @has_form(code, other.runs[index].edition) }
}

spec fn Register.has_form(self, code: Text, printed_as: Edition?) -> Bool {
  @issued.get(code) is some(index) and (printed_as is none or @runs[index].edition == printed_as)
}

// Where both sides have choices, a purpose keeps its Yes only if both say Yes.
spec fn is_agreed(merged: List<Int>?, ours: List<Int>?, theirs: List<Int>?) -> Bool {
  mine = ours else return merged == theirs
  yours = theirs else return merged == ours
  merged is some(yes) and every it: Int { yes.has(it) == (mine.has(it) and yours.has(it)) }
}

spec fn are_at_odds(ours: List<Int>?, theirs: List<Int>?) -> Bool {
  ours is some(mine) and theirs is some(yours) and any it: Int { mine.has(it) != yours.has(it) }
}

fn Register.clash_with(self, other: Register) -> Text? {
  claim if result is none {
    every code, _ in other.issued { not @differs_on(code, other) }
  }

  (our_codes, their_codes) = (@codes_by_run(), other.codes_by_run())
  for code, theirs in other.issued {
    ours = @issued.get(code) else continue
    if not @runs[ours].agrees_with(other.runs[theirs]) { return code }
    if our_codes[ours] != their_codes[theirs] { return code }
  }

  none
}

// A run that has been through the earlier version has lost its edition, but is still the same run.
fn Run.agrees_with(self, other: Run) -> Bool {
  @title == other.title
    and @day == other.day
    and @holders == other.holders
    and (@edition is none or other.edition is none or @edition == other.edition)
}

fn Register.add_runs(edit self, other: Register) {
  proved require every code, _ in other.issued { not @differs_on(code, other) }
  claim @has_forms_of(other)
  claim every code, _ in @issued { old @issued.has(code) or other.issued.has(code) }
  claim @choices == old @choices and @withdrawals == old @withdrawals
  claim if (every code, _ in other.issued { old @issued.has(code) }) {
    @runs.size == old @runs.size
  }

  // Where each of the other's new runs has been put.
  var places = Map<Int, Int>()
  for code, theirs in other.issued {
    invariant @keeps(old self) and @runs.size >= old @runs.size
    invariant every _, index in @issued { 0 <= index < @runs.size }
    invariant every it, _ in @issued { old @issued.has(it) or other.issued.has(it) }
    invariant every index, place in places {
      old @runs.size <= place < @runs.size and other.runs.get(index) == @runs[place]
    }

    invariant every it, _ in _rest { @issued.get(it) == old @issued.get(it) }
    invariant every it, index in other.issued {
      if old @issued.get(it) is some(ours) { @runs[ours].agrees_with(other.runs[index]) }
    }

    invariant every it, index in other.issued {
      _rest.has(it) or @has_form(it, other.runs[index].edition)
    }

    invariant if (every it, _ in other.issued { old @issued.has(it) }) {
      @runs.size == old @runs.size
    }

    if @issued.get(code) is some(ours) {
      if @runs[ours].edition is none { @runs[ours].edition = other.runs[theirs].edition }
    } else if places.get(theirs) is some(place) {
      @issued[code] = place
    } else {
      places[theirs] = @runs.size
      @issued[code] = @runs.size
      @runs.push(other.runs[theirs])
    }
  }

  for code in @removed {
    invariant every it in old @once_removed { @once_removed.has(it) }
    invariant every it in @removed {
      _rest.has(it) or not other.issued.has(it) or @once_removed.has(it)
    }

    if other.issued.has(code) { @once_removed.add(code) }
  }

  @removed.retain(code => not other.issued.has(code))
}

// Notes codes whose runs were removed. One whose run is listed here stays listed.
pub fn Register.add_removed(edit self, codes: Set<Text>) {
  claim identical(self, Register { ..old self, removed: @removed, once_removed: @once_removed })
  claim every code in codes { @was_removed(code) }
  claim every code: Text {
    @removed.has(code) == (old @removed.has(code) or (codes.has(code) and not @issued.has(code)))
  }

  for code in codes {
    if @issued.has(code) { @once_removed.add(code) } else { @removed.add(code) }
  }
}

pub fn Register.add_once_removed(edit self, codes: Set<Text>) { @once_removed.add_all(codes) }

fn Register.add_choices(edit self, other: Register) -> List<Text> {
  claim identical(self, Register { ..old self, choices: @choices })
  claim every code: Text {
    is_agreed(@choices.get(code), old @choices.get(code), other.choices.get(code))
      and result.has(code) == are_at_odds(old @choices.get(code), other.choices.get(code))
  }

  var disputed = List<Text>()
  for code, theirs in other.choices {
    ours = copy @choices.get(code) else theirs
    if not (ours.all(it => theirs.has(it)) and theirs.all(it => ours.has(it))) {
      disputed.push(code)
    }

    @choices[code] = ours.filter(it => theirs.has(it))
  }

  disputed
}
