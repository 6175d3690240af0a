// Writes numbers of any size.
import ./whole { Whole }

// A longer number is shortened to this many digits from each end.
const max_digits = 40
const end_digits = 6

// Returns all of its digits, with commas between the thousands.
pub fn in_full(number: any Whole) -> Text {
  if number.to_int() is some(small) { return small.with_commas() }
  digits = digits_of(number)
  var text = sign_of(number)
  for at, digit in digits.bytes {
    if at > 0 and (digits.size - at) % 3 == 0 { text.push(',') }
    text.push_char(Char(digit))
  }

  text
}

// Like `in_full`, but a long number is given by its ends and its length.
pub fn in_brief(number: any Whole) -> Text {
  if number.to_int() is some(small) { return small.with_commas() }
  digits = digits_of(number)
  if digits.size <= max_digits { return in_full(number) }
  ends = "{digits.first_bytes(end_digits)}...{digits.last_bytes(end_digits)}"
  "{sign_of(number)}{ends} ({digits.size.with_commas()} digits)"
}

fn digits_of(number: any Whole) -> Text { "{number}".trim_prefix("-") }

fn sign_of(number: any Whole) -> Text {
  if number.is_negative() { "-" } else { "" }
}
