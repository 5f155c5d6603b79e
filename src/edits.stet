// The changes to one file, and the text that they produce.
import ./document { Document, Setting, byte_order_mark, is_comment }

// A line to write, and the comment lines that go directly above it.
pub data NewLine { comments: List<Str> = [], text: Text, goes_last: Bool = false }

pub fn line_for(setting: Setting) -> NewLine {
  NewLine { comments: setting.comments, text: setting.statement + setting.remark }
}

// An unset line that takes over from no line. It goes after the other lines that its file gains.
pub fn bare_unset(key: Str) -> NewLine { NewLine { text: "unset {key}", goes_last: true } }

// Each part is by key.
pub data Edits {
  stated: Map<Str, NewLine> = Map(),  // lines to add, or to put in place of the file's own
  removed: Set<Str> = Set(),
  unused: Set<Str> = Set(),  // removed or replaced lines whose comments have to stay in the file
}

pub fn Edits.is_empty(self) -> Bool { @stated.is_empty() and @removed.is_empty() }

pub fn Edits.apply(self, original: Document) -> Text {
  var lines = List<Text>(), written = Set<Str>()
  var follows_removal = false  // whether a line was removed, and none has been kept since
  for item in original.items {
    match item {
      :loose(line) => {
        // Removing a whole paragraph would leave two gaps in a row.
        if follows_removal and line.is_blank() and ends_with_gap(lines) { continue }
        lines.push(line)
        follows_removal = false
      }
      :setting(setting) => {
        is_removed = @removed.has(setting.key)
        if @unused.has(setting.key) and (is_removed or @stated.has(setting.key)) {
          leave_comments(edit lines, setting)
        }

        if @stated.get(setting.key) is some(replacement) {
          add_line(edit lines, replacement.comments, replacement.text)
          written.add(setting.key)
        } else if not is_removed {
          add_line(edit lines, setting.comments, setting.statement + setting.remark)
        }

        follows_removal = is_removed
      }
    }
  }

  // Removing the last paragraph would leave a gap at the end.
  while follows_removal and not lines.is_empty() and ends_with_gap(lines) { _ = lines.pop() }

  for is_last_round in [false, true] {
    for key, line in @stated {
      if line.goes_last == is_last_round and not written.has(key) { add_at_end(edit lines, line) }
    }
  }

  var text: Text = if original.has_byte_order_mark { byte_order_mark } else { "" }
  for line in lines { text.add("{line}{original.newline}") }
  text
}

fn ends_with_gap(lines: [Text]) -> Bool { lines.last()?.is_blank() else true }

fn add_at_end(edit lines: List<Text>, line: NewLine) {
  // Without a gap, a comment that ends the file would become this line's.
  if not ends_with_gap(lines) {
    if is_comment(lines[lines.size - 1]) or not line.comments.is_empty() { lines.push("") }
  }

  add_line(edit lines, line.comments, line.text)
}

fn add_line(edit lines: List<Text>, comments: [Str], take text: Text) {
  for comment in comments { lines.push(comment) }
  lines.push(text)
}

// Keeps a deleted line's comments, says what they were about, and parts them from the next line.
fn leave_comments(edit lines: List<Text>, setting: Setting) {
  // What follows a # in the value may have been meant as a comment, as in `fee = 2 #old rate`.
  if setting.comments.is_empty() and setting.remark.is_blank() and not setting.statement.has('#') {
    return
  }

  for comment in setting.comments { lines.push(comment) }
  reason = if setting.value is none { "no zone needed it" } else { "no zone used it" }
  lines.push("# Removed, as {reason}: {setting.statement.trim_start()}{setting.remark}")
  lines.push("")
}

// Gives a setting the comments of the lines that it takes over from, and keeps repeats just once.
// Comments are compared as whole blocks, since a line of one may make no sense without the rest.
pub fn with_comments_of(heir: Setting, sources: [Setting]) -> Setting {
  claim result.statement == heir.statement and result.key == heir.key
  claim heir.comments.is_prefix_of(result.comments)
  claim if heir.is_pinned or not heir.remark.is_blank() { result.remark == heir.remark }

  var merged = copy heir, seen = Set<Text>()
  own = block_text(heir.comments)
  seen.add(block_text([heir.remark]))
  for source in sources {
    if is_new(block_text(source.comments), own, edit seen) {
      merged.comments.extend(source.comments)
    }

    if source.remark.is_blank() or not is_new(block_text([source.remark]), own, edit seen) {
      continue
    }

    if merged.remark.is_blank() and not heir.is_pinned {
      merged.remark = source.remark
    } else {
      merged.comments.push(source.remark.trim())
    }
  }

  merged
}

fn is_new(block: Str, own: Str, edit seen: Set<Text>) -> Bool {
  if seen.has(block) { return false }
  seen.add(block)
  not own.contains(block)
}

// There's a newline at both ends, so one block only contains another by whole lines.
fn block_text(comments: [Str]) -> Text {
  var text = "\n"
  for comment in comments { text.add("{comment.trim()}\n") }
  text
}
