fn ordered(references: [Text]) -> List<Text> {
  records = references.map(reference => Record { reference, object: "a", treatment: "Waxed" })
  in_order(records).map(record => record.reference)
}

test "numbers of any length go by value, a prefix goes first, and ties go as in status" {
  huge = "9".repeat(300)
  expected: List<Text> = [
    "9",
    "10",
    "T",
    "T-1",
    "T0",
    "T00",
    "T02",
    "T2",
    "T2-9",
    "T2-10",
    "T2a",
    "T02b",
    "T10",
    "T18446744073709551616",
    "T{huge}",
    "T1{huge}",
    "T:",
    "Ta",
    "T\u{663}",
    "t1",
    "\u{ff5e}",
    "\u{1f3fa}",
  ]
  for i in 0..expected.size {
    for j in 0..i {
      expect ordered([expected[i], expected[j]]) == [expected[j], expected[i]]
    }
  }

  expect ordered(expected.reversed()) == expected
}

// Says a history's order another way, to check `natural_key`: character by character, a prefix
// first, and runs of digits as numbers, which here have to fit an Int. It's negative if a goes
// first, and 0 for a tie.
fn compare(a: [Char], b: [Char]) -> Int {
  if a.is_empty() or b.is_empty() { return a.size - b.size }
  (x, after_x) = leading_number(a)
  (y, after_y) = leading_number(b)
  if after_x > 0 and after_y > 0 {
    if x != y { x - y } else { compare(a[after_x..], b[after_y..]) }
  } else {
    if a[0] != b[0] { Int(a[0]) - Int(b[0]) } else { compare(a[1..], b[1..]) }
  }
}

// Returns the number at the start, and how many digits it has.
fn leading_number(chars: [Char]) -> (Int, Int) {
  var number = 0, size = 0
  while chars.get(size) is some(c) and c is '0'..='9' {
    number = 10 * number + Int(c) - 48
    size += 1
  }

  (number, size)
}

const alphabet: List<Text> = ["0", "1", "9", "/", ":", "\u{0}", "\u{e9}"]

test "any two short references go in the order that comparing them from the left gives" {
  ends = alphabet.flat_map(first => alphabet.map(second => "{first}{second}"))
  references = alphabet.flat_map(first => ends.map(end => "{first}{end}")) + ends + ["0", "1", ":"]
  sorted = ordered(references)
  for i in 0..sorted.size {
    for j in 0..i {
      order = compare(sorted[j].char_list(), sorted[i].char_list())
      expect order < 0 or (order == 0 and sorted[j] < sorted[i])
    }
  }
}
