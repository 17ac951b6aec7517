fn long_form(spelling: Str) -> Text? { Isbn.read(spelling).map(isbn => "{isbn}") }

test "an ISBN has one form, however it's spelled" {
  for spelling in ["978-0-8044-2957-3", "080442957x", "080442957X", " -0 8044--2957 X- "] {
    expect long_form(spelling) == "9780804429573"
  }

  expect long_form("0-14-143958-0") == "9780141439587"
  expect long_form("0 19 953552 3") == "9780199535521"
  expect long_form("979-10-90636-07-1") == "9791090636071"
}

test "anything else isn't an ISBN" {
  spelling = each(
    "9780141439588",
    "0141439581",
    "5012345678900",
    "014143958",
    "X141439580",
    "0141439580pbk",
    "",
    "- -",
    "9771234567003",
    "978080442957X",
    "97801414395870",
    "ISBN 0141439580",
    "0141439580\n",
    "0\t141439580",
    "0–14–143958–0",
    "01414395é",
    "X000000018",
  )

  expect long_form(spelling) is none
}

// These follow the standard's own wording, and share nothing with the code.
fn is_right_ten(digits: [Int]) -> Bool {
  List.filled_by(9, i => (i + 1) * digits[i]).sum() % 11 == digits[9]
}

fn is_right_thirteen(digits: [Int]) -> Bool {
  weights = [1, 3, 1, 3, 1, 3, 1, 3, 1, 3, 1, 3, 1]
  List.filled_by(13, i => weights[i] * digits[i]).sum() % 10 == 0
}

fn spelled(digits: [Int], between: Str = "") -> Text {
  digits.map(digit => if digit == 10 { "X" } else { "{digit}" }).join(between)
}

type Digit = Int where 0 <= it <= 9

test "just one check digit is right, and the two forms are one ISBN" (drawn: [Digit; 9]) {
  body: List<Int> = drawn.map(digit => Int(digit))
  for prefix in [[9, 7, 7], [9, 7, 8], [9, 7, 9], [8, 7, 8]] {
    for last in 0..=10 {
      digits = prefix.map(digit => digit) + body + [last]
      is_isbn = prefix[0] == 9 and prefix[2] > 7 and last < 10 and is_right_thirteen(digits)
      expect long_form(spelled(digits, "-")) == if is_isbn { some(spelled(digits)) } else { none }
    }
  }

  for last in 0..=10 {
    found = long_form(spelled(body + [last], " "))
    expect (found is not none) == is_right_ten(body + [last])
    if found is some(isbn) { expect isbn.starts_with("978{spelled(body)}") }
  }
}

test "only hyphens and spaces can be added to an ISBN" (extra: Text) {
  is_ignored = extra.chars.all(c => c is '-' | ' ')
  expect (long_form("9780141{extra}439587") is not none) == is_ignored
}
