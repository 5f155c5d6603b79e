// Generates whole trees, in as many of the ways to write a file as we can think of.
import random
import ./helpers { ModelFile, ModelLine, pin_comments }
import ./tree { Files }

// `meant` has what each file was generated from.
pub data Sample {
  files: Files = Map(),
  meant: Map<Text, ModelFile> = Map(),
  zones: List<Text> = [],
  may_unset: Bool = false,  // whether it's hoisted with --unset
}

pub const countries: List<Text> = ["fr", "us"]
pub const keys: List<Text> = ["fee", "fee.max"]

// A tree's values are neighbors in this list, so that it has some that are easy to confuse.
const values: List<Text> = [
  "3",
  "3.0",
  "03",
  "",
  `""`,
  "#",
  "#ff0000",
  "#FF0000",
  "Gate",
  "Gate #4",
  "Gate #5",
  "Gate  #5",
  `"Gate # 4"`,
  `"Gate # 5"`,
  "'Gate # 4'",
  "'Gate # 5'",
  `"a \" # b"`,
  `"a \" # c"`,
  `"#1 @pin"`,
  "enter your @pin",
  "@pinkcabs",
  "a=b",
  "a=c",
  "driver's café",
  "空港",
]

const shared_comments: List<Text> = ["# <by law>", "# <fee = 9>", "# <ops@pin.example, @pinto>"]

fn pick(options: [Text], edit rng: random.Rng) -> Text { options[rng.below(options.size)] }

fn spaces(edit rng: random.Rng) -> Text { pick(["", "", " ", " ", "\t", "  "], edit rng) }

// A comment that names its place is the only one of its kind, so its loss can't go unnoticed.
fn comment(unique: Str, edit rng: random.Rng) -> Text {
  match rng.below(10) {
    0 => pick(pin_comments, edit rng)
    1..=5 => pick(shared_comments, edit rng)
    else => "# <{unique}>"
  }
}

fn setting(key: Str, value: Text?, place: Str, edit rng: random.Rng) -> ModelLine {
  var above = List<Text>()
  while rng.below(3) == 0 {
    above.push(spaces(edit rng) + comment("{place} {key} {above.size}", edit rng))
  }

  var text = spaces(edit rng) + match value {
    some(given) => [key, spaces(edit rng), "=", spaces(edit rng), given].join("")
    none => "unset{pick([" ", " ", "\t", " \t "], edit rng)}{key}"
  }

  // With anything after it, a lone # would start the comment.
  beside: Text = if value != "#" and rng.below(3) == 0 {
    comment("{place} {key}", edit rng)
  } else {
    ""
  }

  if beside != "" { text += " {spaces(edit rng)}{beside}" }
  ModelLine { text: text + spaces(edit rng), value, above, beside }
}

fn add_file(edit sample: Sample, place: Str, choices: [Text?], edit rng: random.Rng) {
  var meant = ModelFile {}, lines = List<Text>(), order = copy keys
  rng.shuffle(edit order)
  for key in order {
    if rng.below(6) == 0 {
      loose = pick(shared_comments + ["# <{place} before {key}>"], edit rng)
      meant.loose.push(loose)
      lines += [loose, spaces(edit rng)]
    }

    if rng.below(3) == 0 { continue }
    line = setting(key, choices[rng.below(choices.size)], place, edit rng)
    lines += line.above + [line.text]
    meant.settings[key] = line
    while rng.below(4) == 0 { lines.push(spaces(edit rng)) }
  }

  if rng.below(6) == 0 {
    meant.loose.push("# <{place} end>")
    lines.push("# <{place} end>")
  }

  sample.files["{place}.conf"] = file_text(lines, edit rng)
  sample.meant["{place}.conf"] = meant
}

fn file_text(lines: [Text], edit rng: random.Rng) -> Text {
  endings: List<Text> = match rng.below(4) {
    0 => ["\r\n"]
    1 => ["\n", "\r\n"]
    else => ["\n"]
  }

  var text: Text = if rng.below(5) == 0 { "\u{feff}" } else { "" }
  for at, line in lines {
    text += line
    if at < lines.size - 1 or rng.below(5) > 0 { text += pick(endings, edit rng) }
  }

  text
}

fn add_place(edit sample: Sample, name: Str, choices: [Text?], edit rng: random.Rng) {
  child_count = if name.count("/") == 2 { 0 } else { rng.below(6) }
  if child_count == 0 { sample.zones.push(name) }
  if child_count == 0 or rng.below(4) > 0 { add_file(edit sample, name, choices, edit rng) }

  // A place's children tend to agree with each other, though not always with the places above.
  below = choices[..3] + List.filled(4, choices[rng.below(choices.size)])
  for i in 0..child_count { add_place(edit sample, "{name}/{i}", below, edit rng) }
}

pub fn generate(seed: u64, may_unset: Bool = false) -> Sample {
  var sample = Sample { may_unset }, rng = random.new(seed)
  first = rng.below(values.size)
  var choices = List<Text?>()
  for offset in 0..3 { choices.push(values[(first + offset) % values.size]) }

  // Half of the trees have unset lines.
  if rng.below(2) == 0 { choices[2] = none }
  for country in countries { add_place(edit sample, country, choices, edit rng) }
  sample
}
