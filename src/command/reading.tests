// Which files a run reads, how it reads their lines, and which it refuses.
import server/scenarios { read_file, write_file }
import ../helpers { files_of }
import ../main { expect_refusal, expect_report, nothing_left, read_tree, small_tree, with_tree }

fn expect_one_merge(files: [(Str, Str)], key: Str, line_count: Int) {
  with_tree(files_of(files), () => {
    expected = """
      Setting  Before  After  Saved
      {key.pad_end(7)}       2      1      1

      Would save 1 of {line_count} setting lines, changing 3 files. Add --write to do it.
      """

    expect_report("rides", expected)
  })
}

test "a missing or empty tree is an error" with scenarios {
  with_tree(small_tree(), () => {
    write_file("other/README", "")
    expect_refusal("other", 2, "other: there are no .conf files")
    expect_refusal("nowhere", 2, "nowhere: no such file or folder")
  })
}

test "a folder with no settings file in it or beside it isn't a city" with scenarios {
  expect_one_merge(
    [
      ("us/la/lax.conf", "unit = mi\n"),
      ("us/nyc/jfk.conf", "unit = mi\n"),
      ("us/docs/about.txt", "Our US cities.\n"),
    ],
    "unit",
    2,
  )
}

test "countries, 3 and 3.0, hidden folders and backups give nothing to save" with scenarios {
  files = files_of([
    ("uk.conf", "unit = mi\n"),
    ("us.conf", "unit = mi\n"),
    ("us/nyc/jfk.conf", "fee = 3\n"),
    ("us/nyc/lga.conf", "fee = 3.0\n"),
    ("us/.old/x.conf", "not a setting\n"),
  ])

  with_tree(files, () => {
    write_file("rides/us/nyc/jfk.conf.bak", "not a setting\n")
    expect_report("rides --write", nothing_left)
    expect read_tree() == files
  })
}

test "a file below a zone stops even a run that only reads" with scenarios {
  files = files_of([("us/nyc/jfk.conf", "fee = 5\n"), ("us/nyc/jfk/t4.conf", "fee = 5\n")])
  message = "us/nyc/jfk/t4.conf: this is deeper than COUNTRY/CITY/ZONE.conf"
  with_tree(files, () => expect_refusal("rides --diff", 1, message))
}

test "a file that isn't understood stops the run" with scenarios {
  with_tree(small_tree(), () => {
    write_file("rides/z.conf", "a = 1\na = 2\n")
    expect_refusal("rides --write", 1, "z.conf:2: this key is already set in this file")
    write_file("rides/a/b/c/d.conf", "")
    expect_refusal("rides --write", 1, "a/b/c/d.conf: this is deeper than COUNTRY/CITY/ZONE.conf")
    write_file("rides/z.conf", [0xff])
    expect_refusal("rides --write", 2, "rides/z.conf: it isn't UTF-8 text")
  })
}

test "a # between spaces starts a comment, unless it's quoted" with scenarios {
  jfk = "sign = Gate # 4\ndoor = \"Gate # 4\"\n"
  lga = "sign = Gate # 5\ndoor = \"Gate # 5\"\n"
  expect_one_merge([("us/nyc/jfk.conf", jfk), ("us/nyc/lga.conf", lga)], "sign", 4)
}

test "a comment or a pin is found after José's apostrophe" with scenarios {
  files = files_of([
    ("us/nyc/jfk.conf", "m = José's corner # why\n"),
    ("us/nyc/lga.conf", "m = José's corner\n"),
    ("us/nyc/soho.conf", "m = José's corner # @pin\n"),
  ])

  with_tree(files, () => {
    expected = """
      Setting  Before  After  Saved
      m             3      2      1

      Saved 1 of 3 setting lines, changing 3 files.
      """

    expect_report("rides --write", expected)
    expect read_file("rides/us/nyc.conf") == files["us/nyc/jfk.conf"]
    expect read_file("rides/us/nyc/soho.conf") == files["us/nyc/soho.conf"]
  })
}

test "@pin pins nothing in a value, or late in a comment that's above no setting" with scenarios {
  (jfk, lga) = ("# legal: @pin\n\nfee = 1 @pin\n", "fee = 1 @pin\n")
  expect_one_merge([("us/nyc/jfk.conf", jfk), ("us/nyc/lga.conf", lga)], "fee", 2)
}

test "a pin that a quote hides stops the run, and its line stays in both zones" with scenarios {
  line = each(`s = "x" #keep @pin`, `s = "x"# @pin`, `s = 5" # @pin`)
  zones = ["rides/c/t/a.conf", "rides/c/t/b.conf"]
  with_tree(small_tree(), () => {
    for zone in zones { write_file(zone, line) }
    advice = "put it in a comment directly above the line"
    expect_refusal("rides --write", 1, "c/t/a.conf:1: this @pin is part of the value: {advice}")
    for zone in zones { expect read_file(zone) == line }
    expect read_file("rides/c/t.conf") is none
  })
}

test "a pin that a blank line parts from its setting stops the run" with scenarios {
  files = files_of([
    ("us/nyc/jfk.conf", "tip = 1\n# @pin\n\nfee = 5\n"),
    ("us/nyc/lga.conf", "fee = 5\n"),
  ])

  message = "us/nyc/jfk.conf:2: this @pin isn't directly above a setting"
  with_tree(files, () => expect_refusal("rides --write", 1, message))
}
