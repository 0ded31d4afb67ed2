// The code that joins the parts of one form, such as 7KQ2M-XD94T. It's drawn at random, so it says
// nothing about who got the form, or in what order.

// 0, 1, I, L and O are left out, since people mix them up. That leaves a prime number of symbols,
// so the last one of a code can catch any one that's misread, or any two that are swapped.
const symbols = "23456789ABCDEFGHJKMNPQRSTUVWXYZ"
const half_length = 5
const length = 2 * half_length

pub const code_count = symbols.size.pow(length - 1)

pub type CodeNumber = Int where 0 <= it < code_count
pub type Misreading = wrong_length | strange_symbol(Char) | fails_check

pub fn code_for(number: CodeNumber) -> Text {
  var digits = List<Int>(), rest: Int = number
  for _ in 1..length {
    digits.push(rest % symbols.size)
    rest /= symbols.size
  }

  digits.push(check_digit(digits))
  spell(digits)
}

// Reads a code as someone types it, in either case and with any spaces or dashes.
pub fn read_code(typed: Str) -> Text {
  var digits = List<Int>()
  for c in typed.upper_ascii().chars {
    if c is ' ' | '-' | '–' { continue }
    digits.push(symbols.find_bytes("{c}") else fail Misreading.strange_symbol(c))
  }

  if digits.size != length { fail Misreading.wrong_length }
  if digits[length - 1] != check_digit(digits[..length - 1]) { fail Misreading.fails_check }
  spell(digits)
}

fn check_digit(digits: [Int]) -> Int {
  var total = 0
  for at, digit in digits { total += (at + 1) * digit }
  total % symbols.size
}

fn spell(digits: [Int]) -> Text {
  var code = ""
  for at, digit in digits {
    if at == half_length { code.push('-') }
    code.push(symbols[digit])
  }

  code
}
