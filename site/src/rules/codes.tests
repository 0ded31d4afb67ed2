expect code_for(0) == "22222-22222"
expect code_for(1 + 2 * 31) == "34222-22227"
expect code_for(code_count - 1) == "ZZZZZ-ZZZZK"
expect read_code(" 34222 22227") == "34222-22227"
expect read_code("34222-2222") fails Misreading.wrong_length
expect read_code("34222-2222O") fails Misreading.strange_symbol('O')

fn is_accepted(typed: [u8]) -> Bool {
  _ = read_code(typed.utf8_lossy()) catch _ { return false }
  true
}

test "a code reads back in either case" (number: CodeNumber) {
  code = code_for(number)
  expect read_code(code.lower_ascii()) == code
}

test "one misread symbol is always noticed" (number: CodeNumber) {
  code = code_for(number).replace("-", "")
  for at in 0..length {
    for symbol in symbols.bytes {
      var typed = code.into_bytes()
      typed[at] = symbol
      expect is_accepted(typed) == (symbol == code[at])
    }
  }
}

test "two swapped symbols are always noticed" (number: CodeNumber) {
  code = code_for(number).replace("-", "")
  for later in 0..length {
    for earlier in 0..later {
      var typed = code.into_bytes()
      typed.swap(earlier, later)
      expect is_accepted(typed) == (code[earlier] == code[later])
    }
  }
}
