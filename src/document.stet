// Reads one settings file, keeping its comments and its spacing.

pub const byte_order_mark = "\u{feff}"

// `statement` and `remark` together are the line as it was written.
pub data Setting {
  key: Str,
  value: Str,
  statement: Str,
  remark: Str = "",          // whatever follows the value: spaces, and perhaps a comment
  comments: List<Str> = [],  // the comment lines directly above it
  is_pinned: Bool = false,
}

// A loose line is blank, or is a comment that belongs to no setting.
pub type Item = setting(Setting) | loose(Str)

pub data Document { items: List<Item> = [], newline: Str = "\n", has_byte_order_mark: Bool = false }

pub table Mistake | message: Str {
  no_equals       | "expected `key = value`, a comment or a blank line"
  bad_key         | "a key is made of letters, digits, `_`, `-` and `.`"
  repeated_key    | "this key is already set in this file"
  stray_pin       | "this @pin isn't directly above a setting"
  pin_in_value    | "this @pin is part of the value: put it in a comment directly above the line"
  stray_return    | "a carriage return isn't followed by a line feed"
}

pub data SyntaxError { line_number: Int, mistake: Mistake }

pub fn parse(text: Str) -> Document {
  var items = List<Item>(), keys = Set<Str>()
  lines = text.trim_prefix(byte_order_mark).lines()
  var first_comment = 0  // The lines from here to the current one are all comments.
  for at, line in lines {
    line_number = at + 1
    if line.has('\r') { fail SyntaxError { line_number, mistake: :stray_return } }
    if is_comment(line) { continue }

    if line.is_blank() {
      items.append(loose_lines(lines, first_comment, at + 1))
    } else {
      setting = parse_setting(line, lines[first_comment..at]) catch mistake {
        fail SyntaxError { line_number, mistake }
      }

      if keys.has(setting.key) { fail SyntaxError { line_number, mistake: :repeated_key } }
      keys.add(setting.key)
      items.push(:setting(setting))
    }

    first_comment = at + 1
  }

  items.append(loose_lines(lines, first_comment, lines.size))
  Document {
    items,
    newline: if text.cut('\n').0.ends_with("\r") { "\r\n" } else { "\n" },
    has_byte_order_mark: text.starts_with(byte_order_mark),
  }
}

pub fn is_comment(line: Str) -> Bool { line.trim_start().starts_with("#") }

// A pin that holds nothing is refused, since its author believes that some line is safe.
fn loose_lines(lines: [Str], start: Int, end: Int) -> List<Item> {
  for at in start..end {
    line = lines[at]
    sign = line.find('@') else continue
    if line[..sign].replace("#", "").is_blank() and starts_with_pin(line[sign..]) {
      fail SyntaxError { line_number: at + 1, mistake: :stray_pin }
    }
  }

  lines[start..end].map(line => Item.loose(line))
}

const key_chars = ascii_set_where(c => c is 'a'..='z' | 'A'..='Z' | '0'..='9' | '_' | '-' | '.')

fn parse_setting(line: Str, comments: [Str]) -> Setting {
  (before, some(after)) = line.cut('=') else fail Mistake.no_equals
  key = before.trim()
  if key.is_empty() or key.skip(0, key_chars) < key.size { fail Mistake.bad_key }

  value = after[..comment_start(after.trim_end())].trim_end()
  if value.cut('#').1 is some(rest) and mentions_pin(rest) and not is_one_string(value) {
    fail Mistake.pin_in_value
  }

  value_end = before.size + 1 + value.size
  Setting {
    key,
    value: value.trim_start(),
    statement: line[..value_end],
    remark: line[value_end..],
    comments,
    is_pinned: mentions_pin(line[value_end..]) or comments.any(mentions_pin),
  }
}

// Any other quote may be an inch mark, as both are in `5" # @pin, not 6"`.
fn is_one_string(value: Str) -> Bool {
  inside = value.trim_start().strip_prefix(`"`) else return false
  inside.find('"') == inside.size - 1
}

// Finds a `#` that stands alone, outside quotes, with text after it, or `#@pin`, or else the end.
//
// Anything doubtful stays in the value. Taking a comment for part of a value only misses a
// saving, but the opposite mistake would merge values that differ.
fn comment_start(text: Str) -> Int {
  var open_quote: u8? = none, is_escaped = false
  for at, byte in text.bytes {
    previous: u8 = if at == 0 { ' ' } else { text[at - 1] }
    if is_escaped or byte == '\\' {
      is_escaped = not is_escaped
    } else if open_quote is some(quote) {
      if byte == quote { open_quote = none }
    } else if byte == '"' or (byte == '\'' and not is_alphanumeric(previous)) {
      open_quote = byte
    } else if byte == '#' and previous.is_space() {
      if text.get(at + 1)?.is_space() == true or starts_with_pin(text[at + 1..]) { return at }
    }
  }

  text.size
}

// An address such as ops@pin.example isn't a pin.
fn mentions_pin(line: Str) -> Bool {
  for at, byte in line.bytes {
    if byte != '@' or (at > 0 and is_alphanumeric(line[at - 1])) { continue }
    if starts_with_pin(line[at..]) { return true }
  }

  false
}

fn starts_with_pin(text: Str) -> Bool {
  rest = text.strip_prefix("@") else return false
  word_end = rest.bytes.find_where(byte => not is_alphanumeric(byte)) else rest.size
  rest[..word_end].lower_ascii() is "pin" | "pinned"
}

fn is_alphanumeric(byte: u8) -> Bool { byte.is_letter() or byte.is_digit() }
