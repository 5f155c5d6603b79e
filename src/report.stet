// What the command prints.
import diff
import printf
import system
import unicode
import ./audit { NewUnset }
import ./hoist { Tally }
import ./tree { Files, byte_order }

// A row for each setting that saves lines, with the largest saving first, and then the total.
pub fn savings(tallies: Map<Text, Tally>, changed_files: Int, is_written: Bool) -> Text {
  before = tallies.values().sum(tally => tally.before)
  saved = tallies.values().sum(lines_saved)
  all_lines = before.with_noun("setting line", "setting lines")
  if saved == 0 { return "Nothing to save in {all_lines}.\n" }

  improved = tallies.entry_list().filter(entry => lines_saved(entry.value) > 0)
  var rows: List<List<Text>> = [["Setting", "Before", "After", "Saved"]]
  for entry in improved.sorted_by(row => (-lines_saved(row.value), row.key[..])) {
    tally = entry.value
    counts = [tally.before, tally.after, lines_saved(tally)]
    rows.push([entry.key] + counts.map(count => count.with_commas()))
  }

  total =
    "{saved.with_commas()} of {all_lines}, changing {changed_files.with_noun("file", "files")}"
  ending = if is_written { "Saved {total}." } else { "Would save {total}. Add --write to do it." }
  "{unicode.format_table(rows, [:left, :right, :right, :right])}\n{ending}\n"
}

fn lines_saved(tally: Tally) -> Int { tally.before - tally.after }

pub fn unset_hint(missed_lines: Int) -> Text {
  if missed_lines == 0 { return "" }
  "With --unset, {missed_lines.with_noun("more setting line")} would be saved.\n"
}

expect unset_hint(40_741) == "With --unset, 40,741 more setting lines would be saved.\n"

// These are listed since a gap is often a slip in copying.
pub fn new_unsets(lines: [NewUnset]) -> Text {
  if lines.is_empty() { return "" }

  var text = "\nNew unset lines:\n"
  for line in lines.sorted_by(row => (byte_order(row.file), row.key[..])) {
    text.add("{printf.replace_control_chars(line.file)}: {line.key}\n")
  }

  text
}

test "new unset lines go in byte order of path and then of key, with one row for each" {
  not_utf8 = "c/{system.decode_file_name([0x80])}"
  given = [("c/é", "a"), (not_utf8[..], "a"), ("c/t/a", "a"), ("c/t/a", "B"), ("c/t\nu", "z")]
  expect new_unsets(given.map(((file, key)) => NewUnset { file, key })).lines()[2..]
    == ["c/t\u{fffd}u: z", "c/t/a: B", "c/t/a: a", "c/\u{fffd}: a", "c/é: a"]
}

pub fn deletions(deleted: Files, is_written: Bool) -> Text {
  if deleted.is_empty() { return "" }

  var text = if is_written { "\nDeleted files:\n" } else { "\nFiles to delete:\n" }
  for file in deleted.keys().sorted_by(name => byte_order(name)) {
    text.add("{printf.replace_control_chars(file)}\n")
  }

  text
}

test "deleted files go in byte order, with one row for each" {
  not_utf8 = "c/{system.decode_file_name([0x80])}"
  given = ["c/é", not_utf8[..], "c/t\nu", "c.conf", "c-d.conf"]
  expect deletions(Map.of(given, file => ("{file}", "")), true).lines()[2..]
    == ["c-d.conf", "c.conf", "c/t\u{fffd}u", "c/\u{fffd}", "c/é"]
}

// A unified diff of the changed and the deleted files, whose names are relative to the folder.
pub fn changes(files: Files, changed: Files, deleted: Files) -> List<u8> {
  var patch = List<u8>()

  // Unlike the lists above, this goes by text and not by `byte_order`. The two only differ for
  // names that aren't UTF-8.
  for name in Set.of(changed.keys() + deleted.keys()).keys().sorted() {
    is_deleted = deleted.has(name)
    if is_deleted and files.get(name) == "" { continue }

    old_name = if files.has(name) { header_name("a/{name}") } else { "/dev/null" }
    new_name = if is_deleted { "/dev/null" } else { header_name("b/{name}") }
    new_text: Str = if is_deleted { "" } else { changed[name] }
    patch.extend("--- {old_name}\n+++ {new_name}\n")
    patch.append(diff.unified(files.get(name) else "", new_text, 3))
  }

  patch
}

test "the diff goes in order of text, so a byte that isn't UTF-8 comes after é" {
  not_utf8 = "c/{system.decode_file_name([0x80])}"
  created: Files = Map.of([not_utf8[..], "c/é", "c/t"], file => ("{file}", "fee = 3\n"))
  expect changes(Map(), created, Map()).utf8_lossy().lines().filter(line => line.starts_with("+++"))
    == ["+++ b/c/t", "+++ b/c/é", `+++ "b/c/\200"`]
}

// Quotes an unusual name as C does, which is how patch and git expect it.
fn header_name(name: Str) -> Text {
  var escaped = ""
  for char in name.chars {
    // In a name, each byte that isn't UTF-8 has a character of its own that stands for it.
    if system.raw_name_bytes("{char}") is [byte] and byte is 0..=0x1f | '"' | '\\' | 0x80..=0xff {
      escaped.add("\\{Int(byte).to_radix(8, 3)}")
    } else {
      escaped.push_char(char)
    }
  }

  if escaped == name and not name.has(' ') { escaped } else { "\"{escaped}\"" }
}

expect header_name("a/são paulo.conf") == `"a/são paulo.conf"`
expect header_name("a/x\ny.conf") == `"a/x\012y.conf"`
