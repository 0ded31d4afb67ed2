import ./edition { PrintedPart }

const run = Run { title: "River", day: time.date(Moment.from_ms(0)), holders: ["Part A: Office"] }

test "a code can't be used twice, in one run or in two" {
  var register = Register()
  expect register.record(run, ["a", "b"])
  expect not register.record(run, ["c", "c"])
  expect not register.record(run, ["c", "a"])
  expect register.record(run, ["d", "c"])
  expect register.runs.size == 2
  expect register.codes_by_run() == [["a", "b"], ["c", "d"]]
}

test "a register that has been saved still knows its codes" {
  var register = Register()
  expect register.record(run, ["a"])
  var saved = json.decode<Register>(json.encode(register))
  expect not saved.record(run, ["a"])
}

const river = Edition {
  title: "River",
  purposes: ["To plan", "To report"],
  parts: [
    PrintedPart { custodian: "Office", keeping: "A year", questions: [1] },
    PrintedPart { custodian: "Team", keeping: "A year", questions: [1, 2] },
  ],
}

const new_run = Run { ..run, edition: river }

fn register_of(runs: [(Run, List<Text>)]) -> Register {
  var register = Register()
  for (printed, codes) in runs { expect register.record(printed, codes) }
  register
}

test "merging adds the runs that are new, though they're alike, and doubles none" {
  var ours = register_of([(new_run, ["a", "b"]), (run, ["c"])])
  theirs = register_of([(new_run, ["e", "d"]), (new_run, ["b", "a"])])
  for _ in 0..2 {
    expect ours.merge(theirs).is_empty()
    expect ours.runs == [new_run, run, new_run]
    expect ours.codes_by_run() == [["a", "b"], ["c"], ["d", "e"]]
  }
}

test "a run keeps its edition, whichever side has lost it" {
  whole = register_of([(new_run, ["a", "b"])])
  var ours = copy whole, bare = whole.runs_and_codes()
  expect bare.runs == [run]
  expect ours.merge(bare).is_empty() and bare.merge(whole).is_empty()
  expect ours == whole and bare == whole
}

test "a register that gives a known code to a different run is refused whole" {
  known = register_of([(new_run, ["a", "b"]), (new_run, ["c"])])
  others: List<(Run, List<Text>)> = [
    (Run { ..new_run, title: "Lake" }, ["a", "b"]),
    (Run { ..new_run, day: time.date(Moment.from_ms(0) + 24h) }, ["a", "b"]),
    (Run { ..new_run, holders: [] }, ["a", "b"]),
    (Run { ..run, edition: Edition { ..river, purposes: ["To sell", "To report"] } }, ["a", "b"]),
    (new_run, ["a"]),
    (new_run, ["a", "b", "c"]),
    (new_run, ["z", "a"]),
  ]
  for other in others {
    var ours = copy known
    expect ours.merge(register_of([(run, ["new"]), other])) fails Clash { code: "a" }
    expect ours == known
  }
}

test "saving a form's choices again corrects them, and only a run with an edition takes any" {
  var register = register_of([(new_run, ["a", "b"]), (run, ["c"])])
  expect register.choose("a", [1, 2]) and register.choose("b", []) and register.choose("a", [2])
  expect not register.choose("c", [1]) and not register.choose("unknown", [1])
  expect json.encode(register.choices) == `{"a":[2],"b":[]}`
}

test "a part can be withdrawn before its choices are recorded, and no Yes undoes it" {
  var register = register_of([(new_run, ["a", "b"]), (run, ["c"])])
  expect register.withdraw("a", [1]) and register.choose("a", [1, 2])
  expect not register.withdraw("c", [0]) and not register.withdraw("unknown", [0])
  expect register.withdrawals == Set.of([Withdrawal { code: "a", part: 1 }])
}

test "a merge keeps both sides' withdrawals, and a Yes only if no side says No" {
  var ours = register_of([(new_run, ["same", "crossed", "more", "fewer", "ours", "theirs"])])
  var theirs = copy ours
  expect ours.choose("same", [1]) and theirs.choose("same", [1])
  expect ours.choose("crossed", [1]) and theirs.choose("crossed", [2])
  expect ours.choose("more", [2]) and theirs.choose("more", [1, 2])
  expect ours.choose("fewer", [1, 2]) and theirs.choose("fewer", [1])
  expect ours.choose("ours", [2]) and theirs.choose("theirs", [1, 2])
  expect ours.withdraw("same", [0]) and theirs.withdraw("ours", [1])

  var backward = copy theirs
  expect backward.merge(ours) == ["crossed", "more", "fewer"]
  expect ours.merge(theirs) == ["crossed", "more", "fewer"]
  expect json.encode(ours.choices)
    == `{"same":[1],"crossed":[],"more":[2],"fewer":[1],"ours":[2],"theirs":[1,2]}`
  expect ours.is_withdrawn("same", 0)
    and ours.is_withdrawn("ours", 1)
    and ours.withdrawals.size == 2
  expect backward == ours
}

test "removing a run erases its choices, and leaves the runs before and after it alone" {
  var register = register_of([(new_run, ["a"]), (new_run, ["b", "c"]), (run, ["d"])])
  expect register.choose("a", [1]) and register.choose("c", [2])
  for code in ["b", "b", "unknown"] {
    register.remove_run_of(code)
    expect register.runs == [new_run, run] and register.codes_by_run() == [["a"], ["d"]]
    expect json.encode(register.choices) == `{"a":[1]}`
  }

  expect not register.choose("c", [1])
  expect register.withdraw("c", [0]) and register.is_withdrawn("c", 0)
}

test "a removed run's codes are never given out again, here or after a merge" {
  var ours = register_of([(new_run, ["a", "b"])]), theirs = Register()
  ours.remove_run_of("a")
  expect theirs.merge(json.decode<Register>(json.encode(ours))).is_empty()
  expect not ours.record(run, ["c", "b"]) and not theirs.record(run, ["c", "b"])
  expect theirs.runs.is_empty()
}

test "a merge removes no run, and brings one back with its choices there and all its withdrawals" {
  var before = register_of([(new_run, ["a", "b"])])
  expect before.choose("a", [1, 2])
  var after = copy before
  expect after.choose("a", [1]) and after.choose("b", [2]) and after.withdraw("a", [1])
  after.remove_run_of("a")

  var backward = copy before
  expect backward.merge(after).is_empty() and after.merge(before).is_empty()
  expect before.withdraw("a", [1])
  before.add_removals(Set(), Set.of(["a", "b"]))
  expect after == before and backward == before
}

test "a code is listed, removed, listed again by a merge, and removed again" {
  var register = Register()
  expect register.standing_of("a") is :unknown
  expect register.record(new_run, ["a"]) and register.standing_of("a") is :listed
  backup = copy register
  for _ in 0..2 {
    register.remove_run_of("a")
    expect register.standing_of("a") is :removed
    expect register.merge(backup).is_empty() and register.standing_of("a") is :listed_again
  }
}

test "word of a removal elsewhere unlists nothing, and is kept even for a code that's lost" {
  var register = register_of([(new_run, ["a"])])
  register.add_removals(Set.of(["a", "b"]), Set.of(["c"]))
  expect ["a", "b", "c"].map(it => register.standing_of(it)) == [:listed_again, :removed, :lost]
  expect register.merge(register_of([(new_run, ["c"])])).is_empty()
  expect register.standing_of("c") is :listed_again
}
