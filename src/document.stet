// Reads one settings file, keeping its comments and its spacing.
import ./pin { has_pin, has_pin_after_hash, is_alphanumeric, mentions_pin, starts_with_pin }

pub const byte_order_mark = "\u{feff}"

// `statement` and `remark` together are the line as it was written.
pub data Setting {
  key: Str,
  value: Str?,  // none for an unset line
  statement: Str,
  remark: Str = "",          // whatever follows the value: spaces, and perhaps a comment
  comments: List<Str> = [],  // the comment lines directly above it
  is_pinned: Bool = false,
}

// A loose line is blank, or is a comment that belongs to no setting.
pub type Item = setting(Setting) | loose(Str)

pub data Document { items: List<Item> = [], newline: Str = "\n", has_byte_order_mark: Bool = false }

// The number of the first line that states one of `keys`.
pub fn Document.first_line_of(self, keys: Set<Text>) -> Int? {
  var line_number = 0
  for item in @items {
    line_number += 1
    :setting(setting) = item else continue
    line_number += setting.comments.size
    if keys.has(setting.key) { return line_number }
  }

  none
}

pub table Mistake | message: Str {
  no_equals       | "expected `key = value`, a comment or a blank line"
  bad_key         | "a key is made of letters, digits, `_`, `-` and `.`"
  bad_unset       | "expected one key after `unset`, and then at most a comment"
  repeated_key    | "this key is already set in this file"
  stray_pin       | "this @pin isn't directly above a setting"
  pin_in_value    | "this @pin is part of the value: put it in a comment directly above the line"
  stray_return    | "a carriage return isn't followed by a line feed"
}

pub data SyntaxError { line_number: Int, mistake: Mistake }

spec fn is_quoted(value: [u8]) -> Bool {
  value.size >= 2 and every at, byte in value { (byte == '"') == (at == 0 or at == value.size - 1) }
}

spec fn is_reading_of(setting: Setting, line: [u8]) -> Bool {
  if setting.statement + setting.remark != line { return false }

  // The key and the value are all that the line says before its comment, apart from spaces.
  if setting.value is some(value) {
    (before, some(after)) = setting.statement.cut('=') else return false
    if setting.key != before.trim() or value != after.trim() { return false }
  } else {
    after = setting.statement.trim_start().strip_prefix("unset") else return false
    if setting.key != after.trim() or setting.key.has('=') { return false }
  }

  if setting.remark.trim_start().get(0) is some(first) and first != '#' { return false }

  // Wherever the comment is taken to start, a pin after a # is never overlooked.
  has_quoted_value = setting.value is some(value) and is_quoted(value)
  if has_pin_after_hash(line) and not setting.is_pinned and not has_quoted_value { return false }

  is_pinned_from_above = any comment in setting.comments { has_pin(comment) }
  setting.is_pinned == (has_pin(setting.remark) or is_pinned_from_above)
}

// `comments` is the whole run of comment lines that ends just above `at`.
spec fn are_comments_above(comments: [Str], lines: [Str], at: Int) -> Bool {
  first = at - comments.size
  0 <= first <= at <= lines.size
    and comments == lines[first..at]
    and (first == 0 or not is_comment(lines[first - 1]))
    and every i in first..at { is_comment(lines[i]) }
}

// Unless it's blank or a comment, the line at `at` is one of the settings in `items`.
spec fn is_read_into(items: [Item], lines: [Str], at: Int) -> Bool {
  line = lines.get(at) else return false
  is_comment(line) or line.is_blank() or any item in items {
    item is :setting(setting)
      and is_reading_of(setting, line)
      and are_comments_above(setting.comments, lines, at)
  }
}

pub fn parse(text: Str) -> Document {
  // A file is refused, or else each setting is read whole, with its comments and its pin.
  spec all_lines = text.trim_prefix(byte_order_mark).lines()
  claim if succeeds {
    every at in 0..all_lines.size { is_read_into(result.items, all_lines, at) }
  }

  var items = List<Item>(), keys = Set<Str>()
  lines = text.trim_prefix(byte_order_mark).lines()
  var first_comment = 0  // The lines from here to the current one are all comments.
  for at, line in lines {
    invariant first_comment == 0 or not is_comment(lines[first_comment - 1])
    invariant every i in first_comment..at { is_comment(lines[i]) }
    invariant every i in 0..at { is_read_into(items, lines, i) }

    line_number = at + 1
    if line.has('\r') { fail SyntaxError { line_number, mistake: :stray_return } }
    if is_comment(line) { continue }

    if line.is_blank() {
      items.append(loose_lines(lines, first_comment, at + 1))
    } else {
      setting = parse_line(line, lines[first_comment..at]) catch mistake {
        fail SyntaxError { line_number, mistake }
      }

      if keys.has(setting.key) { fail SyntaxError { line_number, mistake: :repeated_key } }
      keys.add(setting.key)
      items.push(:setting(setting))
    }

    first_comment = at + 1
  }

  items.append(loose_lines(lines, first_comment, lines.size))
  Document {
    items,
    newline: if text.cut('\n').0.ends_with("\r") { "\r\n" } else { "\n" },
    has_byte_order_mark: text.starts_with(byte_order_mark),
  }
}

pub fn is_comment(line: Str) -> Bool { line.trim_start().starts_with("#") }

// A pin that holds nothing is refused, since its author believes that some line is safe.
fn loose_lines(lines: [Str], start: Int, end: Int) -> List<Item> {
  for at in start..end {
    line = lines[at]
    sign = line.find('@') else continue
    if line[..sign].replace("#", "").is_blank() and starts_with_pin(line[sign..]) {
      fail SyntaxError { line_number: at + 1, mistake: :stray_pin }
    }
  }

  lines[start..end].map(line => Item.loose(line))
}

const key_chars = ascii_set_where(c => c is 'a'..='z' | 'A'..='Z' | '0'..='9' | '_' | '-' | '.')

const gap_chars = ascii_set(" \t")

fn is_key(text: Str) -> Bool { not text.is_empty() and text.skip(0, key_chars) == text.size }

fn parse_line(line: Str, comments: [Str]) -> Setting {
  claim if succeeds { is_reading_of(result, line) and result.comments == comments }

  if is_meant_to_unset(line) { parse_unset(line, comments) } else { parse_setting(line, comments) }
}

// `unset = yes` and `unsettled = yes` are ordinary settings.
fn is_meant_to_unset(line: Str) -> Bool {
  rest = line.trim_start().strip_prefix("unset") else return false
  rest.is_empty() or (gap_chars.has(rest[0]) and not rest.trim_start().starts_with("="))
}

fn parse_unset(line: Str, comments: [Str]) -> Setting {
  claim if succeeds { is_reading_of(result, line) and result.comments == comments }

  hash = line.find_or_end('#')
  statement = line[..hash].trim_end()
  after = statement.trim_start().strip_prefix("unset") else fail Mistake.bad_unset
  key = after.trim()
  if not is_key(key) { fail Mistake.bad_unset }
  if hash < line.size and not gap_chars.has(line[hash - 1]) { fail Mistake.bad_unset }

  remark = line[statement.size..]
  is_pinned = mentions_pin(remark) or comments.any(mentions_pin)
  Setting { key, value: none, statement, remark, comments, is_pinned }
}

fn parse_setting(line: Str, comments: [Str]) -> Setting {
  claim if succeeds { is_reading_of(result, line) and result.comments == comments }

  (before, some(after)) = line.cut('=') else fail Mistake.no_equals
  key = before.trim()
  if not is_key(key) { fail Mistake.bad_key }

  value = after[..comment_start(after.trim_end())].trim_end()
  if value.cut('#').1 is some(rest)
      and mentions_pin(rest)
      and not is_one_string(value.trim_start()) {
    fail Mistake.pin_in_value
  }

  value_end = before.size + 1 + value.size

  // A pin after the line's first # is in the remark, or else in the value, which was tested above.
  prove not before.has('#')
  prove if has_pin_after_hash(line) {
    has_pin(line[value_end..]) or is_quoted(value.trim_start())
  } by {
    hash = line.find('#') else 0
    pin.survives_cut(line, hash, value_end)
  }

  Setting {
    key,
    value: value.trim_start(),
    statement: line[..value_end],
    remark: line[value_end..],
    comments,
    is_pinned: mentions_pin(line[value_end..]) or comments.any(mentions_pin),
  }
}

// Any other quote may be an inch mark, as both are in `5" # @pin, not 6"`.
fn is_one_string(value: Str) -> Bool {
  claim result == is_quoted(value)

  inside = value.strip_prefix(`"`) else return false
  inside.find('"') == inside.size - 1
}

// Finds a `#` that stands alone, outside quotes, with text after it, or `#@pin`, or else the end.
//
// Anything doubtful stays in the value. Taking a comment for part of a value only misses a
// saving, but the opposite mistake would merge values that differ.
fn comment_start(text: Str) -> Int {
  claim result == text.size or text.get(result) == '#'

  var open_quote: u8? = none, is_escaped = false
  for at, byte in text.bytes {
    previous: u8 = if at == 0 { ' ' } else { text[at - 1] }
    if is_escaped or byte == '\\' {
      is_escaped = not is_escaped
    } else if open_quote is some(quote) {
      if byte == quote { open_quote = none }
    } else if byte == '"' or (byte == '\'' and not is_in_word(previous)) {
      open_quote = byte
    } else if byte == '#' and previous.is_space() {
      if text.get(at + 1)?.is_space() == true or starts_with_pin(text[at + 1..]) {
        return if may_be_quoted(text, at) { text.size } else { at }
      }
    }
  }

  text.size
}

// An apostrophe or an inch mark can seem to close a quote early, as in `'driver's gate # 4'`. What
// gives that away is a closing quote after the # that wasn't opened after it.
fn may_be_quoted(text: Str, hash: Int) -> Bool {
  `"'`.bytes.any(quote => text[..hash].bytes.has(quote) and closes_unopened(text[hash..], quote))
}

fn closes_unopened(comment: Str, quote: u8) -> Bool {
  var is_open = false
  for at in 1..comment.size {
    if comment[at] != quote { continue }

    previous = comment[at - 1]
    next: u8 = comment.get(at + 1) else ' '
    if is_in_word(previous) and is_in_word(next) { continue }

    opens = is_in_word(next) or (previous.is_space() and not next.is_space())
    if not opens and not is_open { return true }
    is_open = opens
  }

  false
}

fn is_in_word(byte: u8) -> Bool { is_alphanumeric(byte) or byte >= 0x80 }
