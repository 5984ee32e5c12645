// These are Unicode 17's. They're written out, so that a change in the library's tables is noticed.
pub fn is_listed_as_unseen(code: Int) -> Bool {
  match code {
    // Controls, and what's printed in their place
    0..=0x1f | 0x7f..=0x9f | 0x2028 | 0x2029 | 0x10fe80..=0x10feff | 0xfffd => true

    // Format characters
    0xad | 0x600..=0x605 | 0x61c | 0x6dd | 0x70f | 0x890 | 0x891 | 0x8e2 | 0x180e => true
    0x200b..=0x200f | 0x202a..=0x202e | 0x2060..=0x2064 | 0x2066..=0x206f | 0xfeff => true
    0xfff9..=0xfffb | 0x110bd | 0x110cd | 0x13430..=0x1343f | 0x1bca0..=0x1bca3 => true
    0x1d173..=0x1d17a | 0xe0001 | 0xe0020..=0xe007f => true

    // The other default ignorable ones
    0x34f | 0x115f | 0x1160 | 0x17b4 | 0x17b5 | 0x180b..=0x180d | 0x180f | 0x2065 | 0x3164 => true
    0xfe00..=0xfe0f | 0xffa0 | 0xfff0..=0xfff8 | 0xe0000..=0xe0fff => true

    // The blank Braille pattern, the mark for a picture, and the noncharacters
    0x2800 | 0xfffc | 0xfdd0..=0xfdef => true
    else => code % 0x10000 >= 0xfffe
  }
}

test "of all the characters, just the listed ones are unseen" {
  var wrong = List<Text>()
  for code in 0..=0x10ffff {
    c = Char.of(u32(code)) else continue
    if is_unseen(c) != is_listed_as_unseen(code) { wrong.push(code.hex(4)) }
  }

  expect wrong == []
}
