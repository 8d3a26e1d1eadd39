// The code that lets a student into an exercise, such as K7QM-2X9D.

// It's read off a projector, so this leaves out 0, 1, I and O.
const alphabet = "23456789ABCDEFGHJKLMNPQRSTUVWXYZ"

// Makes a code from the last 40 bits of a `tx.new_id()`, which can't be guessed.
pub fn from_fresh_id(id: Str) -> Text {
  bits = id[id.size - 10..].parse_digits(16) else panic("an id is in hex")
  var code = ""
  for i in 0..8 {
    if i == 4 { code.add("-") }
    code.push_char(Char(alphabet[(bits >> (5 * i)) & 31]))
  }

  code
}

// What two spellings of a code have in common, so that case, spaces and dashes don't matter.
pub fn lookup_key(code: Str) -> Text {
  var key = ""
  for char in code.upper_ascii().chars {
    if char is 'A'..='Z' | '0'..='9' { key.push_char(char) }
  }

  key
}

expect from_fresh_id("ffffff0000000001") == "3222-2222"
expect from_fresh_id("000000ffffffffff") == "ZZZZ-ZZZZ"
expect lookup_key(" k7qm 2x9d") == lookup_key("K7QM-2X9D")
