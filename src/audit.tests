import random
import ./helpers { expect_zone_kept, files_of }
import ./samples

fn tallies_of(rows: [(Str, Int, Int)]) -> Map<Text, Tally> {
  var tallies = Map<Text, Tally>()
  for (key, before, after) in rows { tallies[key] = Tally { before, after } }
  tallies
}

fn audit_sample(take waves: List<Wave>) {
  files = files_of([
    ("c/t/a.conf", "fee = 3\ntip = 1\n"),
    ("c/t/b.conf", "fee = 3 # @pin\n"),
    ("c/t/d.conf", "fee = 3\n"),
    ("c/u.conf", "fee = 3\n"),
  ])

  _ = audit(files, waves, tallies_of([("fee", 4, 3), ("tip", 1, 1)]))
}

fn write(file: Str, text: Str) -> Write { Write { file, replaces: none, text } }

test "a fair change passes, but only in a safe order" {
  (lift, delete) = (write("c/t.conf", "fee = 3"), write("c/t/a.conf", "tip = 1"))
  audit_sample([[lift], [delete, write("c/t/d.conf", "")]])
  expect audit_sample([[delete], [lift]]) fails Harm.zone_changed("c/t/a")
  expect audit_sample([[lift, delete]]) fails Harm.mixed_levels("c/t/a.conf")
}

test "a value that changes, appears or disappears is caught" {
  expect audit_sample([[write("c/u.conf", each("fee = 4", ""))]]) fails Harm.zone_changed("c/u")
  expect audit_sample([[write("c/t.conf", "tip = 1")]]) fails Harm.zone_changed("c/t/b")
}

test "a zone that gains a value is caught, wherever it comes among unharmed zones" {
  zones = ["c/s", "c/t/a", "c/t/b", "c/u/a", "c/v"]
  harmed = zones[each(0..zones.size)]
  others = List.filled_by(9, n => "toll.{n} = 1\n").join("")
  var files = files_of([("c.conf", others)])
  for zone in zones {
    files["{zone}.conf"] = if zone == harmed { "" } else { "unset fee" }
  }

  // With this many changed keys, a zone is only checked for those in which it may differ.
  text = others.replace("\n", " # new\n") + "fee = 3"
  expect check_waves(files, [[write("c.conf", text)]]) fails Harm.zone_changed(harmed)
}

test "a new file that would add a zone is caught" {
  expect audit_sample([[write("c/t/new.conf", "")]]) fails Harm.zone_changed("c/t/new")
}

test "a lost pin and a broken file are caught" {
  expect audit_sample([[write("c/t/b.conf", "fee = 3")]]) fails Harm.pin_changed("c/t/b.conf")
  expect audit_sample([[write("c.conf", "fee")]]) fails Harm.unreadable("c.conf")
}

test "a pin is lost if its line is respelled, or parted from the comment that pins it" {
  files = files_of([("c.conf", "# @pin\nfee = 3\n")])
  text = each("# @pin\nfee=3\n", "# see @pin\n\nfee = 3\n")
  expect audit(files, [[write("c.conf", text)]], Map()) fails Harm.pin_changed("c.conf")
}

test "a setting that's touched in any way without saving a line is caught" {
  text = each("fee=3\n", "# new\nfee = 3\n", "fee = 3 # new\n")
  expect audit_sample([[write("c/u.conf", text)]]) fails Harm.no_saving("c", "fee")

  lift = write("c/t.conf", "fee = 3")
  expect audit_sample([[lift]]) fails Harm.no_saving("c", "fee")
  expect audit_sample([[lift], [write("c/t/d.conf", "")]]) fails Harm.no_saving("c", "fee")
}

test "a saving in another country, or of another key, doesn't pay for a move" {
  files = files_of([
    ("c.conf", "tip = 1"),
    ("c/t.conf", "fee = 3\ntip = 1"),
    ("d.conf", "fee = 3"),
    ("d/t.conf", "fee = 3"),
  ])
  waves: List<Wave> = [
    [write("c.conf", "tip = 1\nfee = 3")],
    [write("c/t.conf", ""), write("d/t.conf", "")],
  ]
  tallies = tallies_of([("fee", 3, 2), ("tip", 2, 1)])
  expect audit(files, waves, tallies) fails Harm.no_saving("c", "fee")
}

test "a tally that the text doesn't bear out is caught" {
  files = files_of([("c.conf", "# tip = 1\nfee = 3"), ("c/t.conf", "fee = 3")])
  waves: List<Wave> = [[write("c/t.conf", "")]]
  expect audit(files, waves, tallies_of([("fee", 2, 1)])).changed == files_of([("c/t.conf", "")])

  wrong = each(("fee", 3, 2), ("fee", 2, 0), ("tip", 2, 1))
  expect audit(files, waves, tallies_of([wrong])) fails Harm.miscounted
  expect audit(files, [], tallies_of([("fee", 2, 1)])) fails Harm.miscounted
}

// The city's line goes down to zone d, and those of zones a and b go up.
fn audit_swap(city: Str, override: Str, is_override_first: Bool = true) {
  files = files_of([
    ("c/t.conf", "# old\nfee = 2\n"),
    ("c/t/a.conf", "# above\nfee = 3\n"),
    ("c/t/b.conf", "fee = 3 # beside\n"),
    ("c/t/d.conf", ""),
  ])

  first: Str = if is_override_first { override } else { "fee = 2" }
  waves: List<Wave> = [
    [write("c/t/d.conf", first)],
    [write("c/t.conf", city)],
    [write("c/t/a.conf", ""), write("c/t/b.conf", ""), write("c/t/d.conf", override)],
  ]

  _ = audit(files, waves, tallies_of([("fee", 3, 2)]))
}

test "a comment that doesn't follow its setting is caught, even if it would arrive later" {
  (city, override) = ("# above\n# beside\nfee = 3", "fee = 2 # old")
  audit_swap(city, override)
  expect audit_swap("fee = 3 # beside", override) fails Harm.comment_lost("c/t/a.conf")
  expect audit_swap("# above\n\nfee = 3 # beside", override) fails Harm.comment_lost("c/t/a.conf")
  expect audit_swap("# above\nfee = 3", override) fails Harm.comment_lost("c/t/b.conf")
  expect audit_swap("# old\n{city}", "fee = 2") fails Harm.comment_lost("c/t.conf")
  expect audit_swap(city, override, false) fails Harm.comment_lost("c/t.conf")
}

test "a line that its zones had copied keeps its comments, or else hands them on" {
  files = files_of([("c.conf", "# why\nfee = 3\n"), ("c/t.conf", "fee = 3\n")])

  tallies = tallies_of([("fee", 2, 1)])
  expect audit(files, [[write("c/t.conf", "")]], tallies) succeeds
  hand_on = write("c/t.conf", "# why\nfee = 3")
  expect audit(files, [[hand_on], [write("c.conf", "")]], tallies) succeeds

  text = each("# why\n", "fee = 3\n", "# why\nfee = 4\n")
  expect audit(files, [[write("c.conf", text)]], tallies) fails Harm.comment_lost("c.conf")
}

test "a loose comment, a pinned line's and an unused line's all have to stay in their file" {
  files = files_of([
    ("c.conf", "# top\n\n# law\ntip = 1 # @pin\n# why\nfee = 2 #old\n# end\n"),
    ("c/t.conf", "fee = 3\n"),
  ])

  tallies = tallies_of([("fee", 2, 1), ("tip", 1, 1)])
  fair = "# top\n\n# law\ntip = 1 # @pin\n# why\n# Removed: fee = 2 #old\n\n# end\n"
  expect audit(files, [[write("c.conf", fair)]], tallies) succeeds

  text = fair.replace(each("# top\n", "# law\n", "# why\n", " #old", "# end\n"), "")
  expect audit(files, [[write("c.conf", text)]], tallies) fails Harm.comment_lost("c.conf")
}

test "an unset line that a zone needs can't be dropped, or made empty" {
  files = files_of([("c.conf", "fee = 3"), ("c/t.conf", "unset fee")])
  waves: List<Wave> = [[write("c/t.conf", each("", "fee ="))]]
  expect audit(files, waves, Map()) fails Harm.zone_changed("c/t")
}

test "an unset line's comments stay in its file if a zone ends up with no line" {
  files = files_of([("c.conf", "# why\nunset fee # old\n"), ("c/t.conf", "")])
  tallies = tallies_of([("fee", 1, 0)])
  fair = "# why\n# Removed: unset fee # old\n"
  expect audit(files, [[write("c.conf", fair)]], tallies) succeeds

  text = fair.replace(each("# why\n", " # old"), "")
  expect audit(files, [[write("c.conf", text)]], tallies) fails Harm.comment_lost("c.conf")
}

test "a deleted unset line has to be quoted, even if all of its comments were above it" {
  files = files_of([("c.conf", "# why\nunset fee\t\n")])
  tallies = tallies_of([("fee", 1, 0)])
  expect audit(files, [[write("c.conf", "# why\n# Removed: unset fee")]], tallies) succeeds
  expect audit(files, [[write("c.conf", "# why\n")]], tallies) fails Harm.comment_lost("c.conf")
}

test "an unset line's comments have to follow a zone that still has a line" {
  files = files_of([("c.conf", "unset fee # why"), ("c/t.conf", "unset fee"), ("c/u.conf", "")])
  tallies = tallies_of([("fee", 2, 1)])
  note = write("c.conf", "# Removed: unset fee # why")
  expect audit(files, [[write("c/t.conf", "unset fee # why")], [note]], tallies) succeeds
  expect audit(files, [[note]], tallies) fails Harm.comment_lost("c.conf")
}

test "an unset line's comments have to follow a zone until it has lost its last line" {
  files = files_of([("c.conf", "unset fee"), ("c/t.conf", "unset fee # why")])
  tallies = tallies_of([("fee", 2, 0)])
  (country, city) = (write("c.conf", ""), write("c/t.conf", "# Removed: unset fee # why"))
  expect audit(files, [[country], [city]], tallies) succeeds
  expect audit(files, [[city], [country]], tallies) fails Harm.comment_lost("c/t.conf")
}

test "a new unset line has to be asked for, even if it would only be there for a moment" {
  lift = write("c/t.conf", "fee = 3")
  for_a_moment = write("c/t.conf", "fee = 3\nunset tip # was tip = 1")
  deletions: Wave = [write("c/t/a.conf", "tip = 1"), write("c/t/d.conf", "")]
  expect audit_sample([[for_a_moment], [lift], deletions]) fails Harm.unset_added("c/t.conf")
}

fn audit_own_plan(files: Files) {
  for may_unset in [false, true] {
    plan.Plan { waves, tallies, .. } = plan.for_files(files, may_unset)
    _ = audit(files, waves, tallies, may_unset)
  }
}

test "a line that no zone used may take over from its copy, and gain the copy's comment" {
  files = files_of([("c.conf", "sign = Gate #4"), ("c/t.conf", "sign = Gate #4 # north")])
  expect audit_own_plan(files) succeeds
}

test "the program's own plans for generated trees pass the audit" (first_seed: u32) {
  for i in 0..10 {
    expect audit_own_plan(samples.generate(u64(first_seed) * 10 + u64(i)).files) succeeds
  }
}

// Drops or alters one line of one write, adds a line to it, or swaps two waves.
fn damage(edit waves: List<Wave>, edit rng: random.Rng) {
  at = rng.below(waves.size)
  if rng.below(5) == 0 { return waves.swap(at, rng.below(waves.size)) }

  edit damaged = waves[at][rng.below(waves[at].size)]
  var lines: List<Text> = damaged.text.split('\n').map(line => "{line}")
  line = rng.below(lines.size)
  match rng.below(3) {
    0 => _ = lines.remove(line)
    1 => lines[line] = lines[line].trim_end() + "x"
    else => lines.insert(line, if rng.below(2) == 0 { "fee = 3" } else { "unset fee" })
  }

  damaged.text = lines.join("\n")
}

test "a damaged plan is refused, unless the model finds that it harms no zone" (seed: u64) {
  sample = samples.generate(seed)
  planned = plan.for_files(sample.files, each(false, true)).waves
  if planned.is_empty() { return }

  var rng = random.new(seed)
  for _ in 0..20 {
    var waves = copy planned, files = copy sample.files
    damage(edit waves, edit rng)
    check_waves(sample.files, waves) catch _ { continue }

    for wave in waves {
      plan.apply(wave, edit files)
      for zone in sample.zones { expect_zone_kept(sample.files, files, zone) }
    }
  }
}

const pieces: List<Text> = [
  " ",
  "\t",
  "\u{c}",
  "\u{b}",
  "\u{a0}",
  "\u{feff}",
  "#",
  " # ",
  `"`,
  "'",
  `\`,
  "=",
  "x",
  "@pin",
  "\n",
  "\n#",
  "\r\n",
]

// The samples are all well formed, but these files are whatever the parser lets through.
test "the program's own plans for any scrambled files that parse pass the audit" (seed: u64) {
  var rng = random.new(seed), accepted = 0
  start = each("s =", "unset s #")
  for _ in 0..500 {
    value = scramble(edit rng)
    var files: Files = Map()
    for name in ["c", "c/t", "c/t/a", "c/t/b", "c/t/d", "c/u"] {
      files["{name}.conf"] = match rng.below(6) {
        0 => ""
        1 => "{start}{value}"
        2 => "{start}{value}{scramble(edit rng)}"
        3 => "{start}{value} # {scramble(edit rng)}"
        else => "#{scramble(edit rng)}\n{start.replace(" =", "=")}{value}"
      }
    }

    audit_own_plan(files) catch tree.BadFile(_) { continue }
    accepted += 1
  }

  expect accepted > 100
}

fn scramble(edit rng: random.Rng) -> Text {
  var text = ""
  for _ in 0..rng.below(5) { text += pieces[rng.below(pieces.size)] }
  text
}
