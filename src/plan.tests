// Generates whole trees, and holds the text that would be written against each rule.
import random
import ./helpers { model_settings }
import ./hoist { Tally }
import ./tree { Files }

data Sample { files: Files = Map(), zones: List<Text> = [] }

fn add_place(edit sample: Sample, name: Str, edit rng: random.Rng) {
  var text = if rng.below(4) == 0 { "# <header {name}>\n\n" } else { "" }
  for key in ["fee", "tip"] {
    if rng.below(3) == 0 { continue }
    if rng.below(3) == 0 { text += "# <above {key} {name}>\n" }
    value = if rng.below(2) == 0 { 0 } else { rng.below(3) }
    text += match rng.below(10) {
      0 => "{key}={value}  # @pin\n"
      1..=2 => "{key} = {value} # <beside {key} {name}>\n\n"
      else => "{key} = {value}\n"
    }
  }

  child_count = if name.count("/") == 2 { 0 } else { rng.below(5) }
  if child_count == 0 { sample.zones.push(name) }
  if child_count == 0 or rng.below(4) > 0 { sample.files["{name}.conf"] = text }
  for i in 0..child_count { add_place(edit sample, "{name}/{i}", edit rng) }
}

fn generate(seed: Int) -> Sample {
  var sample = Sample {}, rng = random.new(u64(seed))
  for country in ["fr", "us"] { add_place(edit sample, country, edit rng) }
  sample
}

const seed_count = 1000

fn waves_for(files: Files) -> List<Wave> {
  parsed = tree.parse(files)
  waves(files, parsed, hoist.hoist(parsed).edits)
}

fn hoisted(files: Files) -> Files {
  var after = copy files
  for wave in waves_for(files) { apply(wave, edit after) }
  after
}

fn lines_with(files: Files, part: Str) -> List<(Text, Text)> {
  var found = List<(Text, Text)>()
  for name, text in files {
    for line in text.lines() {
      if line.contains(part) and not line.starts_with("#") { found.push((name, line)) }
    }
  }

  found
}

test "no zone's settings change at any write, in any order that a wave allows" {
  for seed in 0..seed_count {
    sample = generate(seed)
    var files = copy sample.files, rng = random.new(u64(seed)), planned = waves_for(sample.files)
    for edit wave in planned {
      rng.shuffle(edit wave)
      for write in wave {
        expect files.put(write.file, write.text) == write.replaces
        for zone in sample.zones {
          expect model_settings(files, zone) == model_settings(sample.files, zone)
        }
      }
    }
  }
}

test "pinned lines stay as they were written, and no others appear" {
  for seed in 0..seed_count {
    before = generate(seed).files
    expect lines_with(hoisted(before), "@pin") == lines_with(before, "@pin")
  }
}

test "a setting has fewer lines or the very same ones, and its tally is right" {
  for seed in 0..seed_count {
    before = generate(seed).files
    after = hoisted(before)
    tallies = hoist.hoist(tree.parse(before)).tallies
    for key in ["fee", "tip"] {
      (was, now) = (lines_with(before, key), lines_with(after, key))
      expect now.size < was.size or now == was
      expect (tallies.get(key) else Tally {}) == Tally { before: was.size, after: now.size }
    }
  }
}

// Each generated comment is a label between < and >.
fn labels(text: Str) -> Set<Text> {
  var found = Set<Text>()
  for part in text.split('<').list()[1..] { found.add(part.cut('>').0) }
  found
}

// The line that gives a zone its value, with the comments above it.
fn supplier(files: Files, name: Str, key: Str) -> Text {
  var above = ""
  for line in (files.get("{name}.conf") else "").lines() {
    if line.starts_with(key) { return above + line }
    above = if line.starts_with("#") { above + line } else { "" }
  }

  if name.has('/') { supplier(files, name.cut_last('/').0, key) } else { "" }
}

test "no comment is lost, and each zone's value keeps the comments that it had" {
  for seed in 0..seed_count {
    sample = generate(seed)
    after = hoisted(sample.files)
    expect labels(after.values().join("")) == labels(sample.files.values().join(""))
    for zone in sample.zones {
      for key in ["fee", "tip"] {
        was = supplier(sample.files, zone, key)
        now = labels(supplier(after, zone, key))
        expect now.has_all(labels(was)) or was.contains("@pin")  // A pin's comments stay with it.
        expect now.all(label => label.contains(key))
      }
    }
  }
}

test "a second run has nothing to do" {
  for seed in 0..seed_count { expect waves_for(hoisted(generate(seed).files)).is_empty() }
}

test "the samples include trees that need every wave" {
  expect any seed in 0..seed_count { waves_for(generate(seed).files).size == order.size }
}
