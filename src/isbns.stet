// ISBNs. Each is read into its one spelling as it comes in, so that the rest can compare them.

import error

const max_per_edition = 20
const separators = ascii_set("- ")

// The 13-digit form, with no hyphens or spaces.
pub type Isbn = distinct Text where is_long_form(it.bytes)

pub type Isbns = List<Isbn>
  where it.size <= max_per_edition and every i in 1..it.size { it[i - 1] < it[i] }

// Reads an ISBN that a request has.
pub fn parse(spelling: Str) -> Isbn {
  Isbn.read(spelling) else fail error.bad_request("that isn't an ISBN", code: "bad_isbn")
}

// Reads the list that a request gives an edition, in which two spellings of one ISBN count once.
pub fn parse_list(spellings: [Text]) -> Isbns {
  var isbns = spellings.map(spelling => parse(spelling))
  isbns.sort()
  isbns.dedup()
  if isbns.size > max_per_edition {
    fail error.bad_request("must have at most {max_per_edition} different ISBNs")
  }

  isbns
}

// Accepts either form, with hyphens and spaces anywhere.
pub fn Isbn.read(spelling: Str) -> Isbn? {
  var digits = spelling.bytes.filter(byte => not separators.has(byte))
  if is_short_form(digits) {
    digits = concat(["978", digits[..9]])
    digits.push('0' + u8(check_digit(digits)))
  }

  Isbn.of(try digits.into_text())
}

fn is_long_form(digits: [u8]) -> Bool {
  digits.size == 13
    and digits.all(byte => byte.is_digit())
    and (digits.starts_with("978") or digits.starts_with("979"))
    and Int(digits[12] - '0') == check_digit(digits[..12])
}

// The last digit of a 13-digit ISBN, given the others.
fn check_digit(digits: [u8]) -> Int {
  var sum = 0
  for at, digit in digits {
    sum += Int(digit - '0') * if at % 2 == 0 { 1 } else { 3 }
  }

  (-sum).floor_mod(10)
}

fn is_short_form(digits: [u8]) -> Bool {
  if digits.size != 10 { return false }
  var sum = 0
  for at, digit in digits {
    value = if at == 9 and digit is 'X' | 'x' { 10 } else { digit.to_digit(10) else return false }
    sum += (10 - at) * value
  }

  sum % 11 == 0
}
