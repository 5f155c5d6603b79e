// A second, cruder reading of a settings file, for the audit. It must share no code with
// document.stet or pin.stet, so that a line, a comment or a pin that they miss is still seen.

// A setting's line as it's written, with the comment lines directly above it.
pub data Entry { key: Str, line: Str, above: List<Str> }

// `loose` has the comment lines that aren't directly above a setting.
pub data Skimmed { entries: List<Entry> = [], loose: List<Str> = [] }

pub fn skim(text: Str) -> Skimmed {
  var skimmed = Skimmed {}, above = List<Str>()
  for line in text.trim_prefix("\u{feff}").lines() {
    if is_comment(line) {
      above.push(line)
    } else if key_of(line) is some(key) {
      skimmed.entries.push(Entry { key, line, above: replace(edit above, []) })
    } else {
      skimmed.loose.append(replace(edit above, []))
    }
  }

  skimmed.loose.append(above)
  skimmed
}

const key_endings = ascii_set("=#")

// A setting's key runs to its =, and an unset line's to its comment or its end.
fn key_end(line: Str) -> Int { line.find_in(key_endings) else line.size }

fn key_of(line: Str) -> Str? {
  end = key_end(line)
  start = line[..end].trim()
  if line.get(end) == '=' { start } else { start.strip_prefix("unset")?.trim() }
}

pub fn unset_keys(text: Str) -> Set<Str> {
  var keys = Set<Str>()
  if not text.contains("unset") { return keys }

  for entry in skim(text).entries {
    if entry.line.get(key_end(entry.line)) != '=' { keys.add(entry.key) }
  }

  keys
}

pub fn is_comment(line: Str) -> Bool { line.trim_start().starts_with("#") }

// Any value, and any comment beside it.
pub fn Entry.after_key(self) -> Str { @line[key_end(@line)..].trim_prefix("=").trim() }

// Even a # that's read as part of the value may have been meant to start a comment.
pub fn Entry.looks_commented(self) -> Bool { not @above.is_empty() or @line.has('#') }

// This doesn't ask where the comment starts. A pin after any # counts, except in a quoted value.
pub fn Entry.looks_pinned(self) -> Bool {
  if @above.any(says_pin) { return true }
  without_quoted_value(@after_key()).cut('#').1 is some(comment) and says_pin(comment)
}

fn without_quoted_value(text: Str) -> Str {
  inside = text.strip_prefix(`"`) else return text
  rest = inside.cut('"').1 else return text
  if rest.is_empty() or rest.trim_start().starts_with("#") { rest } else { text }
}

const word_chars = ascii_set_where(c => c is 'a'..='z' | '0'..='9')

fn says_pin(comment: Str) -> Bool {
  if not comment.has('@') { return false }

  lower = comment.lower_ascii()
  parts = lower.split('@').list()
  for i in 1..parts.size {
    is_address = parts[i - 1].bytes.last() is some(byte) and word_chars.has(byte)
    word = parts[i][..parts[i].skip(0, word_chars)]
    if not is_address and word is "pin" | "pinned" { return true }
  }

  false
}
