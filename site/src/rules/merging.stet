// Adds one register to another, as when a backup is opened.
part of register

// Adds what another register has. A run is known by its codes, so none is doubled, and it's listed
// if either side lists it. Returns the codes whose choices differ on the two sides.
pub fn Register.merge(edit self, other: Register) -> List<Text> {
  claim if (any code, _ in other.issued { old @differs_on(code, other) }) { fails }
  claim if fails { identical(self, old self) }
  claim if succeeds { @has_forms_of(other) and @remembers(other) }
  claim every code, _ in @issued { old @issued.has(code) or other.issued.has(code) }
  claim if (every code, _ in other.issued { old @issued.has(code) }) {
    @runs.size == old @runs.size
  }

  claim if succeeds {
    every it: Withdrawal {
      @withdrawals.has(it) == (old @withdrawals.has(it) or other.withdrawals.has(it))
    }
  }

  claim if succeeds {
    every code: Text {
      is_agreed(@choices.get(code), old @choices.get(code), other.choices.get(code))
        and result.has(code) == are_at_odds(old @choices.get(code), other.choices.get(code))
    }
  }

  if @clash_with(other) is some(code) { fail Clash { code } }
  @list_runs_of(other)
  @add_removals(other.removed, other.once_removed)
  for withdrawal in other.withdrawals { @withdrawals.add(withdrawal) }
  @add_choices(other)
}

// Both know the code, but its run was printed differently, or has other forms in it.
spec fn Register.differs_on(self, code: Text, other: Register) -> Bool {
  ours = @issued.get(code) else return false
  theirs = other.issued.get(code) else return false
  (here, there) = (@runs[ours], other.runs[theirs])
  (here.title, here.day, here.holders) != (there.title, there.day, there.holders)
    or (here.edition is some(mine) and there.edition is some(yours) and mine != yours)
    or any it: Text {
      (@issued.get(it) == ours) != (other.issued.get(it) == theirs)
    }
}

// Each of the other's codes is known, with the edition that it has there.
spec fn Register.has_forms_of(self, other: Register) -> Bool {
  every code, index in other.issued { @has_form(code, other.runs[index].edition) }
}

spec fn Register.has_form(self, code: Text, printed_as: Edition?) -> Bool {
  @issued.get(code) is some(index) and (printed_as is none or @runs[index].edition == printed_as)
}

// Where both sides have choices, a purpose keeps its Yes only if both say Yes.
spec fn is_agreed(merged: List<Int>?, ours: List<Int>?, theirs: List<Int>?) -> Bool {
  mine = ours else return merged == theirs
  yours = theirs else return merged == ours
  merged is some(yes) and every it: Int { yes.has(it) == (mine.has(it) and yours.has(it)) }
}

spec fn are_at_odds(ours: List<Int>?, theirs: List<Int>?) -> Bool {
  ours is some(mine) and theirs is some(yours) and any it: Int { mine.has(it) != yours.has(it) }
}

fn Register.clash_with(self, other: Register) -> Text? {
  claim if result is none {
    every code, _ in other.issued { not @differs_on(code, other) }
  }

  (our_codes, their_codes) = (@codes_by_run(), other.codes_by_run())
  for code, theirs in other.issued {
    ours = @issued.get(code) else continue
    if not @runs[ours].agrees_with(other.runs[theirs]) { return code }
    if our_codes[ours] != their_codes[theirs] { return code }
  }

  none
}

// A run that has been through the page's first build has lost its edition, but is still the same
// run.
fn Run.agrees_with(self, other: Run) -> Bool {
  @title == other.title
    and @day == other.day
    and @holders == other.holders
    and (@edition is none or other.edition is none or @edition == other.edition)
}

// Lists each of the other's runs, which brings back any that had been removed here.
fn Register.list_runs_of(edit self, other: Register) {
  proved require every code, _ in other.issued { not @differs_on(code, other) }
  claim @has_forms_of(other)
  claim every code, _ in @issued { old @issued.has(code) or other.issued.has(code) }
  claim @choices == old @choices and @withdrawals == old @withdrawals
  claim if (every code, _ in other.issued { old @issued.has(code) }) {
    @runs.size == old @runs.size
  }

  // Where each of the other's new runs has been put.
  var places = Map<Int, Int>()
  for code, theirs in other.issued {
    invariant @runs.size >= old @runs.size
    invariant every it, index in old @issued { @issued.get(it) == index }
    invariant every at, run in old @runs { run.edition is none or @runs[at] == run }
    invariant every _, index in @issued { 0 <= index < @runs.size }
    invariant every it, _ in @issued { old @issued.has(it) or other.issued.has(it) }
    invariant every index, place in places {
      old @runs.size <= place < @runs.size and other.runs.get(index) == @runs[place]
    }

    invariant every it, _ in _rest { @issued.get(it) == old @issued.get(it) }
    invariant every it, index in other.issued {
      if old @issued.get(it) is some(ours) { @runs[ours].agrees_with(other.runs[index]) }
    }

    invariant every it, index in other.issued {
      _rest.has(it) or @has_form(it, other.runs[index].edition)
    }

    invariant if (every it, _ in other.issued { old @issued.has(it) }) {
      @runs.size == old @runs.size
    }

    if @issued.get(code) is some(ours) {
      if @runs[ours].edition is none { @runs[ours].edition = other.runs[theirs].edition }
    } else if places.get(theirs) is some(place) {
      @issued[code] = place
    } else {
      places[theirs] = @runs.size
      @issued[code] = @runs.size
      @runs.push(other.runs[theirs])
    }
  }

  bring_back(edit @removed, edit @once_removed, @issued)
}

fn Register.add_choices(edit self, other: Register) -> List<Text> {
  claim identical(self, Register { ..old self, choices: @choices })
  claim every code: Text {
    is_agreed(@choices.get(code), old @choices.get(code), other.choices.get(code))
      and result.has(code) == are_at_odds(old @choices.get(code), other.choices.get(code))
  }

  var disputed = List<Text>()
  for code, theirs in other.choices {
    ours = copy @choices.get(code) else theirs
    if not (ours.all(it => theirs.has(it)) and theirs.all(it => ours.has(it))) {
      disputed.push(code)
    }

    @choices[code] = ours.filter(it => theirs.has(it))
  }

  disputed
}
