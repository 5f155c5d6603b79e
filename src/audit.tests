import ./helpers { files_of }
import ./plan { Write }
import ./samples

fn tallies_of(rows: [(Str, Int, Int)]) -> Map<Text, Tally> {
  var tallies = Map<Text, Tally>()
  for (key, before, after) in rows { tallies[key] = Tally { before, after } }
  tallies
}

fn audit_sample(take waves: List<Wave>) {
  files = files_of([
    ("c/t/a.conf", "fee = 3\ntip = 1\n"),
    ("c/t/b.conf", "fee = 3 # @pin\n"),
    ("c/t/d.conf", "fee = 3\n"),
    ("c/u.conf", "fee = 3\n"),
  ])

  _ = audit(files, waves, tallies_of([("fee", 4, 3), ("tip", 1, 1)]))
}

fn write(file: Str, text: Str) -> Write { Write { file, replaces: none, text } }

test "a fair change passes, but only in a safe order" {
  (lift, delete) = (write("c/t.conf", "fee = 3"), write("c/t/a.conf", "tip = 1"))
  audit_sample([[lift], [delete, write("c/t/d.conf", "")]])
  expect audit_sample([[delete], [lift]]) fails Harm.zone_changed("c/t/a")
  expect audit_sample([[lift, delete]]) fails Harm.mixed_levels("c/t/a.conf")
}

test "a value that changes, appears or disappears is caught" {
  expect audit_sample([[write("c/u.conf", each("fee = 4", ""))]]) fails Harm.zone_changed("c/u")
  expect audit_sample([[write("c/t.conf", "tip = 1")]]) fails Harm.zone_changed("c/t/b")
}

test "a lost pin and a broken file are caught" {
  expect audit_sample([[write("c/t/b.conf", "fee = 3")]]) fails Harm.pin_changed("c/t/b.conf")
  expect audit_sample([[write("c.conf", "fee")]]) fails Harm.unreadable("c.conf")
}

test "a pin is lost if its line is respelled, or parted from the comment that pins it" {
  files = files_of([("c.conf", "# @pin\nfee = 3\n")])
  text = each("# @pin\nfee=3\n", "# see @pin\n\nfee = 3\n")
  expect audit(files, [[write("c.conf", text)]], Map()) fails Harm.pin_changed("c.conf")
}

test "a setting that's touched in any way without saving a line is caught" {
  text = each("fee=3\n", "# new\nfee = 3\n", "fee = 3 # new\n")
  expect audit_sample([[write("c/u.conf", text)]]) fails Harm.no_saving("c", "fee")

  lift = write("c/t.conf", "fee = 3")
  expect audit_sample([[lift]]) fails Harm.no_saving("c", "fee")
  expect audit_sample([[lift], [write("c/t/d.conf", "")]]) fails Harm.no_saving("c", "fee")
}

test "a saving in another country, or of another key, doesn't pay for a move" {
  files = files_of([
    ("c.conf", "tip = 1"),
    ("c/t.conf", "fee = 3\ntip = 1"),
    ("d.conf", "fee = 3"),
    ("d/t.conf", "fee = 3"),
  ])
  waves: List<Wave> = [
    [write("c.conf", "tip = 1\nfee = 3")],
    [write("c/t.conf", ""), write("d/t.conf", "")],
  ]
  tallies = tallies_of([("fee", 3, 2), ("tip", 2, 1)])
  expect audit(files, waves, tallies) fails Harm.no_saving("c", "fee")
}

test "a tally that the text doesn't bear out is caught" {
  files = files_of([("c.conf", "# tip = 1\nfee = 3"), ("c/t.conf", "fee = 3")])
  waves: List<Wave> = [[write("c/t.conf", "")]]
  expect audit(files, waves, tallies_of([("fee", 2, 1)])).changed == files_of([("c/t.conf", "")])

  wrong = each(("fee", 3, 2), ("fee", 2, 0), ("tip", 2, 1))
  expect audit(files, waves, tallies_of([wrong])) fails Harm.miscounted
  expect audit(files, [], tallies_of([("fee", 2, 1)])) fails Harm.miscounted
}

fn audit_own_plan(files: Files) {
  parsed = tree.parse(files)
  hoisting = hoist.hoist(parsed)
  _ = audit(files, plan.waves(files, parsed, hoisting.edits), hoisting.tallies)
}

test "the program's own plans pass" (first_seed: u32) {
  for i in 0..10 {
    expect audit_own_plan(samples.generate(u64(first_seed) * 10 + u64(i)).files) succeeds
  }
}
