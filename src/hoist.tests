import random
import ./comment_limit { TooManyComments }
import ./document
import ./helpers { files_of }

// `changed` lists just the files that are edited.
fn expect_hoist(given: [(Str, Str)], changed: [(Str, Str)]) {
  files = files_of(given)
  parsed = tree.parse(files)
  var found = Map<Text, Text>()
  for id, changes in hoist(parsed).edits {
    place = parsed.places[id]
    if not changes.is_empty() { found[place.file] = changes.apply(place.document) }
  }

  expect found == files_of(changed)
}

test "comments go up with their setting, into a new file if need be" {
  expect_hoist(
    [("c/t/a.conf", "# by law\nfee = 3\n"), ("c/t/b.conf", "# by law\nfee=3 # net\nid = 2\n")],
    [("c/t.conf", "# by law\nfee = 3 # net\n"), ("c/t/a.conf", ""), ("c/t/b.conf", "id = 2\n")],
  )
}

test "a redundant line's comment goes to the line that it repeated" {
  expect_hoist(
    [("c.conf", "# usual\nfee = 3\n"), ("c/t/a.conf", "# agreed in May\nfee = 3\n")],
    [("c.conf", "# usual\n# agreed in May\nfee = 3\n"), ("c/t/a.conf", "")],
  )
}

test "comments go down to the override that takes over a parent's old value" {
  expect_hoist(
    [
      ("c/t.conf", "# old rate\nfee = 2\n"),
      ("c/t/a.conf", "# new rate\nfee = 3\n"),
      ("c/t/b.conf", "fee = 3\n"),
      ("c/t/d.conf", ""),
    ],
    [
      ("c/t.conf", "# new rate\nfee = 3\n"),
      ("c/t/a.conf", ""),
      ("c/t/b.conf", ""),
      ("c/t/d.conf", "# old rate\nfee = 2\n"),
    ],
  )
}

test "an override copies the comments of a line that stays, unless that's pinned" {
  (line, override) = each(("fee = 2 # why\n", "fee = 2 # why\n"), ("fee = 2 # @pin\n", "fee = 2\n"))
  expect_hoist(
    [
      ("c.conf", line),
      ("c/other.conf", ""),
      ("c/t/a.conf", "fee = 3\n"),
      ("c/t/b.conf", "fee = 3\n"),
      ("c/t/c.conf", "fee = 3\n"),
      ("c/t/d.conf", ""),
    ],
    [
      ("c/t.conf", "fee = 3\n"),
      ("c/t/a.conf", ""),
      ("c/t/b.conf", ""),
      ("c/t/c.conf", ""),
      ("c/t/d.conf", override),
    ],
  )
}

test "a line's comments go with its value, even if every zone has a copy of the line" {
  expect_hoist(
    [
      ("c/t.conf", "# by law\nfee = 3\n"),
      ("c/t/a.conf", "fee = 3\n"),
      ("c/u.conf", "fee = 3 # net\n"),
      ("c/u/a.conf", "fee = 3 # net\n"),
    ],
    [
      ("c.conf", "# by law\nfee = 3 # net\n"),
      ("c/t.conf", ""),
      ("c/t/a.conf", ""),
      ("c/u.conf", ""),
      ("c/u/a.conf", ""),
    ],
  )
}

test "a line that no zone uses is deleted, but not its comment" {
  expect_hoist(
    [("c.conf", "# usual\nfee = 2\n"), ("c/t/a.conf", "fee = 3\n")],
    [("c.conf", "# usual\n# Removed, as no zone used it: fee = 2\n")],
  )
}

test "a comment that was read as part of an unused line's value isn't deleted with it" {
  line = each("fee = 2 #old rate", `fee = 2" # old rate`)
  expect_hoist(
    [("c.conf", line), ("c/t/a.conf", "fee = 3\n")],
    [("c.conf", "# Removed, as no zone used it: {line}\n")],
  )
}

test "an unset line that isn't needed is deleted, but not its comments" {
  note = "# why\n# Removed, as no zone needed it: unset fee #ended\n"
  expect_hoist(
    [("c/t/a.conf", "# why\nunset fee #ended\n"), ("c/t/b.conf", "unset fee\n")],
    [("c/t/a.conf", note), ("c/t/b.conf", "")],
  )
}

test "an unset line's comments stay for one zone, and also follow another" {
  expect_hoist(
    [
      ("c.conf", "unset fee # banned\n"),
      ("c/other.conf", ""),
      ("c/t/a.conf", "unset fee\n"),
      ("c/t/b.conf", "fee = 3\n"),
      ("c/t/c.conf", "fee = 3\n"),
      ("c/t/d.conf", "fee = 3\n"),
    ],
    [
      ("c.conf", "# Removed, as no zone needed it: unset fee # banned\n"),
      ("c/t.conf", "fee = 3\n"),
      ("c/t/a.conf", "unset fee # banned\n"),
      ("c/t/b.conf", ""),
      ("c/t/c.conf", ""),
      ("c/t/d.conf", ""),
    ],
  )
}

test "a new unset line that takes over from no line comes after the file's other new lines" {
  // The first file's key is hoisted first, so the unset line is the first to be planned.
  files = files_of([
    ("c/p.conf", "fee = 3\n"),
    ("c/q.conf", "fee = 3\n"),
    ("c/r.conf", "fee = 3\n"),
    ("c/t/a.conf", "tip = 1\n"),
    ("c/t/b.conf", "tip = 1\n"),
  ])

  parsed = tree.parse(files)
  city = parsed.places.find_where(place => place.file == "c/t.conf") else panic("it has zones")
  expect hoist(parsed, true).edits[city].apply(document.Document {}) == "tip = 1\nunset fee\n"
}

test "an unset line isn't the empty value" {
  expect_hoist([("c.conf", "fee = # @pin"), ("c/t.conf", "unset fee")], [])
}

test "a country's line stays if more cities rely on it than there are zones that unset it" {
  var files = files_of([("c.conf", "fee = 3")])
  for n in 0..10 {
    files["c/t/{n}.conf"] = "unset fee"
    files["c/a{n}.conf"] = ""
    files["c/b{n}.conf"] = ""
  }

  expect hoist(tree.parse(files)).edits.all(changes => changes.is_empty())
}

test "a city with no zones keeps its settings, set or unset" {
  expect_hoist([("c/new.conf", "tip = 1"), ("c/t.conf", "fee = 3"), ("c/u.conf", "fee = 3")], [])
}

test "countries share nothing, and values are compared as they're written" {
  expect_hoist([("c.conf", "fee = 3"), ("d.conf", "fee = 3")], [])
  expect_hoist([("c/t/a.conf", "fee = 3"), ("c/t/b.conf", "fee = 3.0")], [])
}

test "quoted values that differ after a # aren't merged, whatever other quotes they have" {
  line = each("sign = 'driver's gate # 4'", "sign = café's 'Gate # 4'", `sign = 5" "Gate # 4"`)
  expect_hoist([("c/t/a.conf", line), ("c/t/b.conf", line.replace("4", "7"))], [])
}

test "a line that stays only counts toward the limit on copies if it gains a comment" {
  explained = "{"# why\n".repeat(21)}fee = 5\n"
  var files = files_of([("c/t.conf", explained[..])])
  for n in 0..21 { files["c/t/a{n}.conf"] = "fee = 5\n" }
  for n in 0..30 { files["c/t/b{n}.conf"] = "fee = 6\n" }
  expect hoist(tree.parse(files)) fails TooManyComments { file: "c/t.conf", line_number: 22 }

  files["c/t/a0.conf"] = explained
  expect hoist(tree.parse(files)).tallies.get("fee") == Tally { before: 52, after: 22 }
}

test "tallies add up over the countries" {
  files = files_of([("c.conf", "fee = 3"), ("c/t.conf", "fee = 3"), ("d.conf", "fee = 4\nid = 1")])
  tallies = hoist(tree.parse(files)).tallies
  expect tallies.get("fee") == Tally { before: 3, after: 2 }
  expect tallies.get("id") == Tally { before: 1, after: 1 }
}

fn whole_outline(parsed: Tree, id: PlaceId) -> Outline {
  Outline { id, children: parsed.places[id].children.map(child => whole_outline(parsed, child)) }
}

// A wide country, in which each city has its own share of zones with a line.
fn sparse_country(edit rng: random.Rng) -> tree.Files {
  var chances: List<(Text, Int)> = [("c", 80)]
  busy_cities = rng.below(100)
  for city in 0..rng.below(12) {
    percent = if rng.below(100) < busy_cities { rng.below(100) } else { 0 }
    chances.push(("c/{city}", percent))
    for zone in 0..rng.below(12) { chances.push(("c/{city}/{zone}", percent)) }
  }

  var files: tree.Files = Map()
  unset_percent = [0, 0, 30, 90][rng.below(4)]
  for (place, percent) in chances {
    var line = "fee = {max(rng.below(6), 3)} # {place}"
    if place != "c" and rng.below(100) < unset_percent { line = "unset fee # {place}" }
    files["{place}.conf"] = if rng.below(100) < percent { line } else { "" }
  }

  files
}

test "the places that an outline leaves out make no difference to any edit" (seed: u64) {
  var rng = random.new(seed)
  may_unset = each(false, true)
  for _ in 0..100 {
    files = sparse_country(edit rng)
    parsed = tree.parse(files)
    country = parsed.countries[0]
    var by_key = Map<Str, Lines>()
    var expected = Hoisting { edits: List.filled(parsed.places.size, Edits {}) }
    collect_lines(parsed, country, edit by_key)
    for key, lines in by_key {
      outcome = lay_out(whole_outline(parsed, country), lines, may_unset)
      expected.count(key, outcome)
      if outcome.handover is some(handover) { handover.add_edits(key, lines, edit expected.edits) }
    }

    expect hoist(parsed, may_unset) == expected
  }
}
