// Finds the word @pin or @pinned in a piece of text.

spec fn is_word_byte(text: [u8], at: Int) -> Bool {
  0 <= at < text.size and text[at] is 'a'..='z' | 'A'..='Z' | '0'..='9'
}

// `word` is given in lower case, and matches in either.
spec fn is_word_at(text: [u8], at: Int, word: [u8]) -> Bool {
  0 <= at
    and at + word.size <= text.size
    and not is_word_byte(text, at + word.size)
    and every i in 0..word.size { text[at + i].lower_ascii() == word[i] }
}

spec fn is_pin_at(text: [u8], at: Int) -> Bool {
  0 <= at < text.size
    and text[at] == '@'
    and not is_word_byte(text, at - 1)
    and (is_word_at(text, at + 1, "pin") or is_word_at(text, at + 1, "pinned"))
}

pub spec fn has_pin(text: [u8]) -> Bool {
  any at in 0..text.size { is_pin_at(text, at) }
}

pub spec fn has_pin_after_hash(line: [u8]) -> Bool {
  line.find('#') is some(hash) and any at in hash..line.size { is_pin_at(line, at) }
}

// An address such as ops@pin.example isn't a pin.
pub fn mentions_pin(line: Str) -> Bool {
  claim result == has_pin(line)

  for at, byte in line.bytes {
    if byte != '@' or (at > 0 and is_alphanumeric(line[at - 1])) { continue }
    if starts_with_pin(line[at..]) { return true }
  }

  false
}

pub fn starts_with_pin(text: Str) -> Bool {
  claim result == is_pin_at(text, 0)

  rest = text.strip_prefix("@") else return false
  word_end = rest.bytes.find_where(byte => not is_alphanumeric(byte)) else rest.size
  rest[..word_end].lower_ascii() is "pin" | "pinned"
}

pub fn is_alphanumeric(byte: u8) -> Bool { byte.is_letter() or byte.is_digit() }

// Cutting a line between words leaves each pin whole, on one side or the other.
pub proof fn survives_cut(line: [u8], hash: Int, end: Int) {
  require has_pin_after_hash(line), line.find('#') == hash
  require 0 <= end <= line.size, end == line.size or line[end].is_space() or line[end] == '#'
  claim has_pin(line[end..]) or (hash < end and has_pin(line[hash + 1..end]))
}
