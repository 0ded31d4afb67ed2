// The states that a code can be in, and what moves it. Only this file changes a register's
// `removed` and `once_removed`.
//
//   From                  To            When                                     By
//   unknown               listed        its run is printed, or is in a backup    record, merge
//   listed, listed_again  removed       its run is removed                       remove_run_of
//   removed               listed_again  a backup lists its run                   bring_back
//   listed                listed_again  a backup tells of a removal elsewhere    add_removals
//   unknown               removed       likewise                                 add_removals
//   unknown               lost          damaged records leave just its removal   add_removals
//
// One backup can make several of these moves, and a lost code moves as an unknown one does. But no
// removal is ever forgotten, so a lost code is never just `listed`.
part of register

pub type Standing =
  | unknown
  | listed
  // Its choices are erased. Its withdrawals stay, since a backup from before them can bring it
  // back.
  | removed
  // A backup can't give back all that a removal erased, so a Yes from one is in doubt.
  | listed_again
  // It was listed again, but the records that listed it have gone.
  | lost

// `removed` has the codes that are removed now. `once_removed` has each code that has ever been
// listed again, so after a second removal a code is in both. Backups and older builds have just
// these two sets, so they can't become one.
pub fn Register.standing_of(self, code: Str) -> Standing {
  if @removed.has(code) { return :removed }
  match (@issued.has(code), @once_removed.has(code)) {
    (false, false) => :unknown
    (true, false) => :listed
    (true, true) => :listed_again
    (false, true) => :lost
  }
}

// Whether this form's run has ever been removed, here or where a backup came from.
pub fn Register.was_removed(self, code: Str) -> Bool {
  // The register's claims rest on this, so a slip in `standing_of` mustn't be able to change it.
  claim result == (@removed.has(code) or @once_removed.has(code))

  @standing_of(code) is :removed | :listed_again | :lost
}

// Removes the run that has this code, if there is one, and erases its forms' choices.
pub fn Register.remove_run_of(edit self, code: Str) {
  claim @is_without_run_of(code, old self)

  gone = copy @issued.get(code) else return
  var issued = Map<Text, Int>()
  for it, index in @issued {
    invariant every other: Text {
      if @issued.get(other) is some(at) and not _rest.has(other) {
        issued.get(other)
            == (if at == gone { none } else if at < gone { some(at) } else { some(at - 1) })
          and @removed.has(other) == (at == gone)
      } else {
        not issued.has(other) and @removed.has(other) == old @removed.has(other)
      }
    }

    if index == gone {
      @removed.add(it)
    } else {
      issued[it] = if index < gone { index } else { index - 1 }
    }
  }

  @choices.retain((it, _) => @issued.get(it) != gone)
  @issued = issued
  _ = @runs.remove(gone)
}

// That run and its choices are gone, and every other form is as it was.
pub spec fn Register.is_without_run_of(self, code: Str, earlier: Register) -> Bool {
  gone = earlier.issued.get(code) else return self == earlier
  @runs == earlier.runs[..gone] + earlier.runs[gone + 1..]
    and @withdrawals == earlier.withdrawals
    and every it: Text {
      if earlier.issued.get(it) == gone {
        @removed.has(it) and not @issued.has(it) and not @choices.has(it)
      } else {
        @issued.get(it) == earlier.issued.get(it).map(at => if at < gone { at } else { at - 1 })
          and @choices.get(it) == earlier.choices.get(it)
          and @removed.has(it) == earlier.removed.has(it)
      }
    }
}

pub fn without_runs_of(take register: Register, codes: Set<Text>) -> Register {
  claim every code in codes { not result.issued.has(code) }

  for code in codes { register.remove_run_of(code) }
  register
}

// Moves the removed codes that a merge has just listed. It takes a register's fields, since no code
// of a whole register can be both listed and removed.
fn bring_back(edit removed: Set<Text>, edit once_removed: Set<Text>, issued: Map<Text, Int>) {
  claim every code: Text {
    removed.has(code) == (old removed.has(code) and not issued.has(code))
      and once_removed.has(code)
        == (old once_removed.has(code) or (old removed.has(code) and issued.has(code)))
  }

  for code in removed {
    if issued.has(code) { once_removed.add(code) }
  }

  removed.retain(code => not issued.has(code))
}

// Takes in the two sets as they were saved somewhere else. A run that's listed here stays listed.
pub fn Register.add_removals(edit self, removed: Set<Text>, once_removed: Set<Text>) {
  claim identical(self, Register { ..old self, removed: @removed, once_removed: @once_removed })
  claim every code: Text {
    if removed.has(code) or once_removed.has(code) { @was_removed(code) }
  }

  claim every code: Text {
    @removed.has(code) == (old @removed.has(code) or (removed.has(code) and not @issued.has(code)))
  }

  for code in removed {
    if @issued.has(code) { @once_removed.add(code) } else { @removed.add(code) }
  }

  @once_removed.add_all(once_removed)
}
