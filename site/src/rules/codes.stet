// The code that joins the parts of one form, such as 7KQ2M-XD94T. It's drawn at random, so it says
// nothing about who got the form, or in what order.

// 0, 1, I, L and O are left out, since people mix them up. That leaves a prime number of symbols,
// so the last one of a code can catch any one that's misread, or any two that are swapped.
const symbols = "23456789ABCDEFGHJKMNPQRSTUVWXYZ"
const half_length = 5
const length = 2 * half_length

pub const code_count = symbols.size.pow(length - 1)

pub type CodeNumber = Int where 0 <= it < code_count
pub type Misreading = wrong_length | strange_symbol(Char) | fails_check

// The odds of a match between two devices rest on this: each code is spelled from a draw of its
// own, among all the 26 million million numbers.
pub fn draw_codes(count: Size) -> List<Text> {
  claim before Random.below(range) { range == 26_439_622_160_671 }
  claim result.size == count and Random.below.calls.size == count
  claim every at, code in result { Random.below.calls[at].result == number_in(code) }

  List.filled_by(count, _ => code_for(Random.below(code_count)))
}

// The number that a code's first nine symbols stand for, with the least significant one first.
spec fn number_in(code: [u8]) -> Int {
  value_of((code[..5] + code[6..10]).map(symbol => symbols.find(symbol) else 0))
}

spec fn value_of(digits: [Int]) -> Int {
  if digits.is_empty() { 0 } else { digits[0] + 31 * value_of(digits[1..]) }
}

pub fn code_for(number: CodeNumber) -> Text {
  // The number can be read back, so no two numbers have one code.
  claim result.size == 11 and number_in(result) == number

  var digits = List<Int>(), rest: Int = number
  for place in 1..length {
    invariant digits.size == place - 1 and 0 <= rest < 31.power(length - place)
    invariant every digit in digits { 0 <= digit < 31 }
    invariant value_of(digits + [rest]) == number

    proof last_digit_splits(digits, rest)
    digits.push(rest % symbols.size)
    rest /= symbols.size
  }

  proof last_digit_splits(digits, rest)
  spec plain = digits
  digits.push(check_digit(digits))
  code = spell(digits)
  prove (code[..5].bytes + code[6..10].bytes).map(symbol => symbols.find(symbol) else 0) == plain
  code
}

proof fn last_digit_splits(digits: [Int], last: Int) {
  claim value_of(digits + [last % 31, last / 31]) == value_of(digits + [last])
  claim value_of(digits + [0]) == value_of(digits)

  if digits.size > 0 { last_digit_splits(digits[1..], last) }
}

// Reads a code as someone types it, in either case and with any spaces or dashes.
pub fn read_code(typed: Str) -> Text {
  var digits = List<Int>()
  for c in typed.upper_ascii().chars {
    if c is ' ' | '-' | '–' { continue }
    digits.push(symbols.find_bytes("{c}") else fail Misreading.strange_symbol(c))
  }

  if digits.size != length { fail Misreading.wrong_length }
  if digits[length - 1] != check_digit(digits[..length - 1]) { fail Misreading.fails_check }
  spell(digits)
}

fn check_digit(digits: [Int]) -> Int {
  var total = 0
  for at, digit in digits { total += (at + 1) * digit }
  total % symbols.size
}

fn spell(digits: [Int]) -> Text {
  require digits.size == length
  claim result.size == 11
  claim every at, digit in digits {
    result[if at < 5 { at } else { at + 1 }] == symbols[digit]
  }

  var code = ""
  for at, digit in digits {
    if at == half_length { code.push('-') }
    code.push(symbols[digit])
  }

  code
}
