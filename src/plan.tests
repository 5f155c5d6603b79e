// Holds the text that would be written for generated trees against each rule.
import random
import system
import ./comment_limit { TooManyComments }
import ./helpers { expect_zone_kept, lines_of, model_file, pinned_lines, unset_keys }
import ./samples { Sample, countries, generate, keys }
import ./tree { Files }

const seed_count = 1000

fn for_each_sample<E>(check: fn(Sample) fails E) {
  may_unset = each(false, true)
  for seed in 0..seed_count { check(generate(u64(seed), may_unset)) }
}

fn waves_for(sample: Sample) -> List<Wave> { for_files(sample.files, sample.may_unset).waves }

fn hoisted(sample: Sample) -> Files {
  var after = copy sample.files
  for wave in waves_for(sample) { apply(wave, edit after) }
  after
}

test "the model reads each sample as it was meant" {
  for_each_sample(sample => {
    for name, text in sample.files { expect model_file(text) == sample.meant[name] }
  })
}

test "no zone's settings or their comments change at any write, in any order that a wave allows" {
  set_time_limit(120s)
  var rng = random.new(1)
  for_each_sample(sample => {
    var files = copy sample.files, planned = waves_for(sample)
    for edit wave in planned {
      rng.shuffle(edit wave)
      for write in wave {
        expect files.put(write.file, write.text) == write.replaces
        for zone in sample.zones { expect_zone_kept(sample.files, files, zone) }
      }
    }
  })
}

test "pinned lines stay as they were written, and no others appear" {
  for_each_sample(sample => {
    expect pinned_lines(hoisted(sample)) == pinned_lines(sample.files)
  })
}

test "without the option, no write gives a file a new unset line" {
  for_each_sample(sample => {
    if sample.may_unset { return }
    for wave in waves_for(sample) {
      for write in wave {
        had = unset_keys(sample.files.get(write.file) else "")
        expect unset_keys(write.text).all(key => had.has(key))
      }
    }
  })
}

test "the option leaves a setting fewer lines in a country, or else makes no difference to it" {
  var improved = 0
  for seed in 0..seed_count {
    (usual, after) = (hoisted(generate(u64(seed))), hoisted(generate(u64(seed), true)))
    for country in countries {
      for key in keys {
        (without, now) = (lines_of(usual, key, country), lines_of(after, key, country))
        if now.size < without.size { improved += 1 } else { expect now == without }
      }
    }
  }

  expect improved > 100
}

test "in each country, a setting has fewer lines, or the very same lines and comments" {
  for_each_sample(sample => {
    after = hoisted(sample)
    for country in countries {
      for key in keys {
        (was, now) = (lines_of(sample.files, key, country), lines_of(after, key, country))
        expect now.size < was.size or now == was
      }
    }
  })
}

test "each tally counts the lines in the text" {
  for_each_sample(sample => {
    after = hoisted(sample)
    tallies = for_files(sample.files, sample.may_unset).tallies
    for key in keys {
      counted = Tally { before: lines_of(sample.files, key).size, after: lines_of(after, key).size }
      expect (tallies.get(key) else Tally {}) == counted
    }
  })
}

// Each generated comment has a label between < and >, unless it's a bare pin.
fn labels(files: Files) -> Set<Text> {
  var found = Set<Text>()
  for part in files.values().join("").split('<').list()[1..] { found.add(part.cut('>').0) }
  found
}

test "no comment is lost" {
  for_each_sample(sample => { expect labels(hoisted(sample)) == labels(sample.files) })
}

test "an unset line's comments follow each zone that still has a line, and stay for any other" {
  for_each_sample(sample => {
    after = hoisted(sample)
    for zone in sample.zones { helpers.expect_unsets_explained(sample.files, after, zone) }
  })
}

test "a line only has comments that were written about its key and its value, in its country" {
  for_each_sample(sample => {
    after = hoisted(sample)
    for country in countries {
      for key in keys {
        was = lines_of(sample.files, key, country).values()
        for _, line in lines_of(after, key, country) {
          written =
            was.filter(source => source.value == line.value).flat_map(source => source.comments())
          expect line.comments().all(comment => written.has(comment))
        }
      }
    }
  })
}

test "comments that several files share are kept once" {
  for_each_sample(sample => {
    after = hoisted(sample)
    for key in keys {
      var blocks = Set<List<Str>>(), remarks = Set<Str>()
      was = lines_of(sample.files, key)
      for _, line in was {
        blocks.add(line.above.map(comment => comment.trim()))
        remarks.add(line.beside)
      }

      distinct = blocks.keys().flat_map(block => copy block) + remarks.keys()
      for _, line in lines_of(after, key) {
        comments = line.comments()
        for comment in comments {
          expect comments.count(other => other == comment)
            <= distinct.count(other => other == comment)
        }
      }
    }
  })
}

test "a changed file keeps its loose comments, its byte-order mark and its first line's ending" {
  for_each_sample(sample => {
    for name, text in hoisted(sample) {
      original: Str = sample.files.get(name) else ""
      if sample.files.get(name) == text { continue }

      (was, now) = (model_file(original), model_file(text))
      expect now.settings != was.settings
      expect is_subsequence(was.loose, now.loose)
      expect text.starts_with("\u{feff}") == original.starts_with("\u{feff}")
      expect text.count("\u{feff}") == original.count("\u{feff}")

      is_windows = original.find('\r') is some(at) and original.find('\n') == at + 1
      expect text.count("\r") == if is_windows { text.count("\n") } else { 0 }
    }
  })
}

fn is_subsequence(part: [Text], whole: [Text]) -> Bool {
  var matched = 0
  for item in whole {
    if part.get(matched) == item { matched += 1 }
  }

  matched == part.size
}

test "a second run has nothing to do" {
  for_each_sample(sample => {
    expect waves_for(Sample { ..sample, files: hoisted(sample) }).is_empty()
  })
}

test "the samples include trees that need every wave" {
  expect any seed in 0..seed_count { waves_for(generate(u64(seed))).size == order.size }
}

// Wide cities, in which about 20 zones rely on the lines above them and a few more disagree. Each
// parent's line has one comment, which names its file and its key.
fn wide_tree(edit rng: random.Rng) -> Files {
  var files: Files = Map()
  for country in ["é", system.decode_file_name([0x80])[..], "c", "c-d"] {
    if rng.below(2) == 0 { continue }

    for place in ["{country}/t", "{country}/t-u", "{country}"] {
      edit text = files.get_or_insert("{place}.conf", "# loose\n\n".repeat(rng.below(2)))
      for key in if rng.below(2) == 0 { keys } else { keys.reversed() } {
        line = if rng.below(4) == 0 { "unset {key}" } else { "{key} = 5" }
        pin = if rng.below(6) == 0 { " # @pin" } else { "" }
        if rng.below(2) == 0 { text.add("# <{place}.conf {key}>\n{line}{pin}\n") }
      }
    }

    for city in ["{country}/t", "{country}/t-u"] {
      heirs = [10, 11, 20, 21][rng.below(4)]
      for n in 0..heirs {
        files["{city}/a{n}.conf"] = if rng.below(20) == 0 { "fee = 5" } else { "" }
      }

      for n in 0..heirs + rng.below(4) { files["{city}/b{n}.conf"] = "fee = 6\nfee.max = 6\n" }
    }
  }

  files
}

test "a run is refused just if over 20 comment lines would reach over 20 other lines" {
  set_time_limit(120s)
  may_unset = each(false, true)
  var rng = random.new(1), refusals = 0
  for _ in 0..200 {
    // How long a comment is has no bearing on where it goes, so the short ones show the way.
    short = wide_tree(edit rng)
    after = hoisted(Sample { files: short, may_unset })
    var files = copy short, too_long = List<(Text, Int)>()
    for name in short.keys().sorted_by(file => system.raw_name_bytes(file)) {
      var lines = List<Str>()
      for line in short[name].lines() {
        length = if line.starts_with("# <") { [1, 20, 21, 30][rng.below(4)] } else { 1 }
        lines.grow_by(length, line)
        if length > 20
            and after.count((other, text) => other != name and text.contains(line)) > 20 {
          too_long.push((name, lines.size + 1))
        }
      }

      files[name] = lines.join("\n")
    }

    if too_long.first() is some((file, line_number)) {
      refusals += 1
      _ = for_files(files, may_unset) catch TooManyComments(refused) {
        expect refused.message().starts_with("{file}:{line_number}: this setting has more than 20")
        continue
      }

      panic("{file}:{line_number} wasn't refused")
    }

    expect for_files(files, may_unset).tallies == for_files(short, may_unset).tallies
  }

  expect 50 < refusals < 150
}
