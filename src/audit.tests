import ./helpers { files_of }
import ./plan { Write }

fn audit_sample(take waves: List<Wave>) {
  files = files_of([
    ("c/t/a.conf", "fee = 3\ntip = 1\n"),
    ("c/t/b.conf", "fee = 3 # @pin\n"),
    ("c/u.conf", "fee = 3\n"),
  ])

  _ = audit(files, waves)
}

fn write(file: Str, text: Str) -> Write { Write { file, replaces: none, text } }

test "a fair change passes, but only in a safe order" {
  (lift, delete) = (write("c/t.conf", "fee = 3"), write("c/t/a.conf", "tip = 1"))
  audit_sample([[lift], [delete]])
  expect audit_sample([[delete], [lift]]) fails Harm.zone_changed("c/t/a")
  expect audit_sample([[lift, delete]]) fails Harm.mixed_levels("c/t/a.conf")
}

test "a value that changes, appears or disappears is caught" {
  expect audit_sample([[write("c/u.conf", each("fee = 4", ""))]]) fails Harm.zone_changed("c/u")
  expect audit_sample([[write("c/t.conf", "tip = 1")]]) fails Harm.zone_changed("c/t/b")
}

test "a lost pin and a broken file are caught" {
  expect audit_sample([[write("c/t/b.conf", "fee = 3")]]) fails Harm.pin_changed("c/t/b.conf")
  expect audit_sample([[write("c.conf", "fee")]]) fails Harm.unreadable("c.conf")
}

test "a pin is lost if its line is respelled, or parted from the comment that pins it" {
  files = files_of([("c.conf", "# @pin\nfee = 3\n")])
  text = each("# @pin\nfee=3\n", "# see @pin\n\nfee = 3\n")
  expect audit(files, [[write("c.conf", text)]]) fails Harm.pin_changed("c.conf")
}
