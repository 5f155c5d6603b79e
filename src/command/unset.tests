// Unset lines that are already there, and those that --unset adds.
import server/scenarios { read_file, run_command, write_file }
import ../helpers { files_of }
import ../main { expect_refusal, expect_report, one_more, read_tree, small_tree, with_tree }
import ../tree { Files }

test "a value rises above an unset line that's there, and a needless one goes" with scenarios {
  pier = "unset fee  # was fee = 2\nunset = yes\n"
  files = files_of([
    ("us/nyc/jfk.conf", "fee = 5\nunset toll  # ended\n"),
    ("us/nyc/lga.conf", "fee = 5\nunset tip  # @pin\n"),
    ("us/nyc/soho.conf", "fee = 5\n"),
    ("us/nyc/pier.conf", pier),
  ])

  with_tree(files, () => {
    expected = """
      Setting  Before  After  Saved
      fee           4      2      2
      toll          1      0      1

      Saved 3 of 7 setting lines, changing 4 files.
      """

    expect_report("rides --write", expected)
    expect read_file("rides/us/nyc/pier.conf") == pier
    expect read_file("rides/us/nyc/lga.conf") == "unset tip  # @pin\n"
    expect read_file("rides/us/nyc/jfk.conf")
      == "# Removed, as no zone needed it: unset toll  # ended\n"
  })
}

test "a key that's both set and unset in a file stops the run" with scenarios {
  with_tree(small_tree(), () => {
    write_file("rides/c/t/jfk.conf", "unset fee\nunit = mi\nfee = 5\n")
    message = "c/t/jfk.conf:3: this key is already set in this file"
    expect_refusal("rides --unset --write", 1, message)
  })
}

test "--unset lifts a value past a gap, and says where the gap is" with scenarios {
  full = "fee = 5\nunit = mi\n"
  zones: List<Text> = ["us/nyc/jfk", "us/nyc/lga", "us/nyc/soho", "us/nyc/pier"]
  var files: Files = Map.of(zones, zone => ("{zone}.conf", "{full}"))
  files["us/nyc/pier.conf"] = "unit = mi\n"
  with_tree(files, () => {
    without_option = """
      Setting  Before  After  Saved
      unit          4      1      3

      Would save 3 of 7 setting lines, changing 5 files. Add --write to do it.
      {one_more}
      """

    expect_report("rides", without_option)

    rows = """
      Setting  Before  After  Saved
      unit          4      1      3
      fee           3      2      1
      """

    total = "4 of 7 setting lines, changing 5 files."
    gaps = "New unset lines:\nus/nyc/pier.conf: fee"
    dry_run = "{rows}\n\nWould save {total} Add --write to do it.\n\n{gaps}"
    expect_report("rides --unset", dry_run)
    patch = run_command("rides --unset --diff").stdout
    expect patch.contains("\n-unit = mi\n+unset fee\n") and patch.ends_with("{dry_run}\n")
    expect read_tree() == files

    expect_report("rides --unset --write", "{rows}\n\nSaved {total}\n\n{gaps}")
    expect read_file("rides/us/nyc.conf") == full
    expect read_file("rides/us/nyc/pier.conf") == "unset fee\n"
    for zone in zones[..3] { expect read_file("rides/{zone}.conf") == "" }
    expect_report("rides --write", "Nothing to save in 3 setting lines.")
  })
}

test "a city gets one unset line for its zones, and a value that's too rare stays" with scenarios {
  files = files_of([
    ("us/bos/a.conf", "fee = 5\ntip = 1\n"),
    ("us/chi/a.conf", "fee = 5\ntip = 1\n"),
    ("us/dc/a.conf", "fee = 5\n"),
    ("us/nyc/a.conf", "fee = 5\n"),
    ("us/la/a.conf", ""),
    ("us/la/b.conf", ""),
    ("us/la/c.conf", "fee =\n"),
  ])

  with_tree(files, () => {
    expected = """
      Setting  Before  After  Saved
      fee           5      3      2

      Saved 2 of 7 setting lines, changing 6 files.

      New unset lines:
      us/la.conf: fee
      """

    expect_report("rides --unset --write", expected)
    expect read_file("rides/us.conf") == "fee = 5\n"
    expect read_file("rides/us/la/c.conf") == "fee =\n"
    for city in ["bos", "chi"] { expect read_file("rides/us/{city}/a.conf") == "tip = 1\n" }
  })
}

test "unset lines only rise with --unset, and take their comments along" with scenarios {
  banned = "# Banned here.\nunset fee\n"
  files = files_of([
    ("us.conf", "fee = 5  # @pin\n"),
    ("us/nyc/jfk.conf", ""),
    ("us/la/lax.conf", banned),
    ("us/la/pier.conf", banned),
  ])

  with_tree(files, () => {
    expected = """
      Setting  Before  After  Saved
      fee           3      2      1

      Saved 1 of 3 setting lines, changing 3 files.

      New unset lines:
      us/la.conf: fee
      """

    expect_report("rides --write", "Nothing to save in 3 setting lines.\n{one_more}")
    expect_report("rides --write --unset", expected)
    expect read_file("rides/us/la.conf") == banned
    for zone in ["lax", "pier"] { expect read_file("rides/us/la/{zone}.conf") == "" }
  })
}
