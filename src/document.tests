import random

fn last_setting(text: Str) -> Setting {
  some(:setting(setting)) = parse(text).items.last() else panic("it doesn't end with a setting")
  setting
}

test "a value ends at a # that stands alone outside quotes" {
  for (line, value) in [
    ("fee=3", "3"),
    ("  fee =\t3  ", "3"),
    ("fee = 3  # by law", "3"),
    ("fee =", ""),
    ("fee = # none yet", ""),
    ("rule = a=b", "a=b"),
    ("color = #ff0000 # red", "#ff0000"),
    ("sign = Gate #4", "Gate #4"),
    ("dial = #", "#"),
    (`sign = "Gate # 4" # north`, `"Gate # 4"`),
    (`sign = 'Gate # 4'`, `'Gate # 4'`),
    (`sign = "a \" # b"`, `"a \" # b"`),
    ("sign = driver's café # north", "driver's café"),
  ] {
    setting = last_setting(line)
    expect setting.value == value
    expect setting.statement + setting.remark == line
  }
}

const words: List<Text> = [
  "gate",
  "driver's",
  "drivers'",
  "café's",
  "l'été",
  `5"`,
  `"A"`,
  "'A'",
  "(4)",
  "空港",
]

test "a # inside a quoted phrase is part of the value, whatever words are in it or before it" {
  quote = each(`"`, "'")
  for lead in ["", "r", `"the `, "'tis "] + words.map(word => word + " ") {
    for first in words {
      for last in words {
        for tail in ["", " sign", ` sign"`, ", then"] {
          value = "{lead}{quote}{first} # {last}{quote}{tail}"
          expect last_setting("sign = {value}").value == value
        }
      }
    }
  }
}

test "a comment may have quotes and apostrophes of its own" {
  value = each("3", `"Gate # 4"`, "'Gate # 4'", `["a", "b"]`, "driver's", "l'aéroport")
  for comment in ["it's", "l'été", "café's", `the "north" one`, "was 'a'", `was ""`, `("a","b")`] {
    expect last_setting("sign = {value} # {comment}").value == value
  }
}

test "only the comments directly above a setting belong to it" {
  expect last_setting("# header\n\n# one\n  # two\nfee = 3\n").comments == ["# one", "  # two"]
}

test "@pin pins a line, from above it or beside it" {
  pinned = each("a = 1 # @pin", "a = 1 #@pin", "# audit (@PIN)\n# more\na = 1", "#@pinned\na = 1")
  expect last_setting(pinned).is_pinned
  expect not last_setting("# ask ops@pin.example\na = 1").is_pinned
  expect not last_setting("# Write @pin to keep a line.\n\na = 1").is_pinned
}

test "a value never pins its line, since an override would copy it" {
  line = each("a = @pinkcabs", "a = enter your @pin", `a = "#1 @pin"`, "a = 1 # ask @pinto")
  expect not last_setting(line).is_pinned
  expect last_setting("a = 1 #@pin").value == "1"
  expect parse(each("a = 1#@pin", "a = 1 #keep @pin")) fails SyntaxError {
    line_number: 1,
    mistake: :pin_in_value,
  }
}

test "a pin that would be read as part of the value is refused, whatever quotes the line has" {
  line = each(
    `s = "x" #keep @pin`,
    `s = "x"# @pin`,
    `s = 5" # @pin`,
    `s = 5" # @pin, not 6"`,
    `s = "x # @pin`,
    `s = "x" #@keep @pin "y"`,
    `s = "C:\" # @pin`,
    `s = 'tis "x" # @pin`,
    `s = "x" #keep @pin # why`,
  )

  expect parse(line) fails SyntaxError { line_number: 1, mistake: :pin_in_value }
}

test "a stray pin is refused, whatever spaces and #s come before it" {
  comment = each("  ##@Pinned", "# # @pin", "#\u{a0}@pin")
  expect parse("{comment}\n\na = 1") fails SyntaxError { line_number: 1, mistake: :stray_pin }
}

test "a mistake is reported with its line" {
  expect parse("a = 1\n[zone]\n") fails SyntaxError { line_number: 2, mistake: :no_equals }
  expect parse(each("= 1", "a b = 1")) fails SyntaxError { line_number: 1, mistake: :bad_key }
  expect parse("a = 1\n\na = 1") fails SyntaxError { line_number: 3, mistake: :repeated_key }
  expect parse("# @pin\n\na = 1") fails SyntaxError { line_number: 1, mistake: :stray_pin }
  expect parse("a = 1\n# @pin") fails SyntaxError { line_number: 2, mistake: :stray_pin }
  expect parse("# c\ra = 1\r") fails SyntaxError { line_number: 1, mistake: :stray_return }
}

test "a file from Windows is understood" {
  text = "\u{feff}a = 1\r\n"
  expect parse(text).newline == "\r\n" and parse(text).has_byte_order_mark
  expect last_setting(text) == Setting { key: "a", value: "1", statement: "a = 1" }
}

test "any value is read without losing a byte" (rest: Text) {
  line = "a =" + rest.replace("\n", " ").replace("\r", " ") + each("", "#@pin")
  setting = last_setting(line) catch e {
    expect e.mistake == :pin_in_value and line.has('#') and line.lower_ascii().contains("@pin")
    return
  }

  expect setting.statement + setting.remark == line
  expect setting.remark.is_blank() or is_comment(setting.remark)
}

test "an unset line has a key and no value, and its comment starts at any # after a gap" {
  statement = each("unset fee", " \tunset \t fee")
  remark = each("", " ", " #", "\t#old", "  # was fee = 2", ` # "`)
  expect last_setting(statement + remark) == Setting { key: "fee", value: none, statement, remark }
}

test "a key may be called unset" {
  for (line, key) in [
    ("unset = yes", "unset"),
    ("unset=yes", "unset"),
    ("unset.a = yes", "unset.a"),
  ] {
    expect last_setting(line) == Setting { key, value: "yes", statement: line }
  }

  expect last_setting("unset unset").key == "unset"
}

test "an unset line may be pinned" {
  expect last_setting(each("unset a # @pin", "unset a #keep @pin", "# @pin\nunset a")).is_pinned
}

test "an unset line needs the lower-case word and exactly one key, which has no other line" {
  line = each("unset", "unset ", "unset a b", "unset a = 1", "unset a#b", "unset # a", "unset é")
  expect parse(line) fails SyntaxError { line_number: 1, mistake: :bad_unset }
  expect parse(each("Unset a", "unseta", "unset\u{c}a")) fails SyntaxError {
    mistake: :no_equals,
    ..,
  }

  for text in ["unset a\na = 1", "a = 1\nunset a", "unset a\nunset a"] {
    expect parse(text) fails SyntaxError { line_number: 2, mistake: :repeated_key }
  }
}

// How many characters the value has and whether it's pinned, or none if the line is refused.
fn reading_of(line: Str) -> (Int?, Bool)? {
  setting = last_setting(line) catch _ { return none }
  (setting.value?.char_count(), setting.is_pinned)
}

test "an apostrophe after any character outside ASCII is read as one after a letter" (seed: u64) {
  var rng = random.new(seed)
  pieces = ["X'", "X's", " ", "a", "'", `"`, `\`, " # ", "#", " # @pin "]
  for _ in 0..100 {
    line = "m = " + List.filled_by(rng.below(8), _ => pieces[rng.below(pieces.size)]).join("")
    code = 0x80 + rng.below([0x80, 0x780, 0x10_ff80][rng.below(3)])
    other = Char.of(u32(code)) else continue
    expect reading_of(line.replace("X", "{other}")) == reading_of(line)
  }
}
