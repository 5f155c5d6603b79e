import ./document

test "each line is a setting, a comment above one, a loose comment or blank" {
  skimmed = skim("\u{feff}# a = 0\r\n \r\n # why\r\n a=b=c # d\r\n# end")
  expect skimmed.entries == [Entry { key: "a", line: " a=b=c # d", above: [" # why"] }]
  expect skimmed.loose == ["# a = 0", "# end"]
}

fn looks_pinned(text: Str) -> Bool { skim(text).entries[0].looks_pinned() }

test looks_pinned {
  "# (@Pinned)\n# why\ns = 1"             => true
  "s = 1#@pin"                            => true
  `s = "x" #keep @pin`                    => true
  `s = "x"# @pin`                         => true
  `s = 5" # @pin, not 6"`                 => true
  `s = "x # @pin`                         => true
  `s = "#1 @pin" # why`                   => false
  "s = enter your @pin # why"             => false
  "s = 1 # ops@pin.example, @pinto"       => false
  "# Write @pin to keep a line.\n\ns = 1" => false
}

const pieces: List<Text> = [" ", "#", `"`, "'", `\`, "x", "é", "@pin", " # "]

test "every short line is refused for its pin, or else both readers agree on whether it has one" {
  set_time_limit(120s)
  for length in 0..=6 {
    for code in 0..pieces.size.pow(length) {
      var line = "s ="
      for i in 0..length { line += pieces[code / pieces.size.pow(i) % pieces.size] }

      parsed = document.parse(line) catch e {
        expect e.mistake == :pin_in_value and line.cut('#').1?.contains("@pin") == true
        continue
      }

      expect parsed.items is [:setting(setting)] and setting.is_pinned == looks_pinned(line)
    }
  }
}

test "both readers agree on every short line that starts with unset and isn't refused" {
  parts = [" ", "\t", "\u{c}", "#", "=", `"`, "a", "@pin"]
  for length in 0..=6 {
    for code in 0..parts.size.pow(length) {
      var line = "unset"
      for i in 0..length { line += parts[code / parts.size.pow(i) % parts.size] }

      parsed = document.parse(line) catch _ { continue }
      expect parsed.items is [:setting(setting)]
        and skim(line).entries is [entry]
        and setting.key == entry.key
        and setting.is_pinned == entry.looks_pinned()
    }
  }
}
