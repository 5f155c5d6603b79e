fn setting(text: Str) -> Setting {
  [:setting(only)] = document.parse(text).items else panic("expected one setting")
  only
}

fn edited(text: Str, state: [Str] = [], remove: [Str] = [], unused: [Str] = []) -> Text {
  var edits = Edits { removed: Set.of(remove), unused: Set.of(unused) }
  for line in state { edits.stated[setting(line).key] = line_for(setting(line)) }
  edits.apply(document.parse(text))
}

test "what isn't edited is written back as it was" {
  text = each("", "# top\n\n\n  a=1 \n# b\nb = 2 # two\n \n# end\n", "\u{feff}a = 1\r\n\r\n")
  expect edited(text) == text
}

test "a removed line takes its comments, and its paragraph's gap" {
  text = "a = 1\n\n# why\nb = 2\n\nc = 3\n"
  expect edited(text, remove: ["a"]) == "# why\nb = 2\n\nc = 3\n"
  expect edited(text, remove: ["b"]) == "a = 1\n\nc = 3\n"
  expect edited(text, remove: ["b", "c"]) == "a = 1\n"
  expect edited(text, remove: ["a", "b", "c"]) == ""
}

test "a line is replaced where it stands, or else added at the end" {
  expect edited("a = 1\r\nb = 2", ["c = 3", "a = 9"]) == "a = 9\r\nb = 2\r\nc = 3\r\n"
  expect edited("# header\n", ["a = 1"]) == "# header\n\na = 1\n"
  expect edited("a = 1\n", ["# why\nb = 2"]) == "a = 1\n\n# why\nb = 2\n"
}

test "the comments of an unused line stay behind" {
  text = "# why\na = 1 # old\nb = 2\n"
  note = "# why\n# Removed, as no zone used it: a = 1 # old\n\n"
  expect edited(text, remove: ["a"], unused: ["a"]) == "{note}b = 2\n"
  expect edited(text, ["a = 5"], unused: ["a"]) == "{note}a = 5\nb = 2\n"
  expect edited(text, remove: ["b"], unused: ["b"]) == "# why\na = 1 # old\n"
}

fn expect_merge(heir: Str, sources: [Str], expected: Str) {
  expect with_comments_of(setting(heir), sources.map(text => setting(text))) == setting(expected)
}

test "different comments are all kept, and a repeated one is kept once" {
  expect_merge("a = 1", ["# x\na = 1", "  # x\na = 1", "# y\na = 1"], "# x\n# y\na = 1")
  expect_merge("a = 1", ["a=1 # x", "a=1 # y", "a=1  # x"], "# y\na = 1 # x")
  expect_merge("# x\n# yy\na = 1", ["# yy\na = 1", "# y\na = 1"], "# x\n# yy\n# y\na = 1")
  expect_merge("# see:\n# x\na = 1", ["# see:\n# y\na = 1"], "# see:\n# x\n# see:\n# y\na = 1")
}

test "comments only go above a pinned line" {
  expect_merge("# @pin\na = 1", ["a = 1 # x"], "# @pin\n# x\na = 1")
}
