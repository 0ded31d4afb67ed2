const run = Run { title: "River", day: time.date(Moment.from_ms(0)), holders: ["Part A: Office"] }

test "a code can't be used twice, in one run or in two" {
  var register = Register()
  expect register.record(run, ["a", "b"])
  expect not register.record(run, ["c", "c"])
  expect not register.record(run, ["c", "a"])
  expect register.record(run, ["d", "c"])
  expect register.runs.size == 2
  expect register.codes_of(0) == ["a", "b"] and register.codes_of(1) == ["d", "c"]
}

test "a register that has been saved still knows its codes" {
  var register = Register()
  expect register.record(run, ["a"])
  var saved = json.decode<Register>(json.encode(register))
  expect not saved.record(run, ["a"])
}
