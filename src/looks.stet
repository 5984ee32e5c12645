// Says what a person can see of a text, which may be less than was typed or pasted.
must only panic explicitly

import unicode

// Returns what a reader can make out of a name.
pub fn look_of(name: Str) -> Text {
  var legible = ""
  for c in name.chars {
    if not is_unseen(c) { legible.push_char(c) }
  }

  unicode.nfc(legible)
}

pub fn looks_blank(text: Str) -> Bool { text.chars.all(c => c.is_space() or is_unseen(c)) }

// Fonts differ, so this goes by one fixed rule. U+2800 is the blank Braille pattern, U+FFFC stands
// for a picture in pasted text, and U+FFFD is printed for any unsafe character.
fn is_unseen(c: Char) -> Bool {
  if c is ' '..='~' { return false }  // Most names need no tables.
  c.is_unsafe_to_print()
    or unicode.is_default_ignorable(c)
    or unicode.category(c) == :format
    or is_noncharacter(c)
    or c is '\u{2800}' | '\u{fffc}' | '\u{fffd}'
}

// Unicode sets aside one run of 32, and the last two code points of each plane.
fn is_noncharacter(c: Char) -> Bool { c is '\u{fdd0}'..='\u{fdef}' or Int(c) % 0x10000 >= 0xfffe }
