// What --diff prints.
import system
import server/scenarios { run_command }
import ../helpers { files_of }
import ../main { expect_report, with_tree }

test "--diff shows each change" with scenarios {
  files = files_of([("us/la.conf", "fee = 3\n"), ("us/sf.conf", "fee = 3\ntip = 1\n")])
  with_tree(files, () => {
    expected = """
      --- /dev/null
      +++ b/us.conf
      @@ -0,0 +1 @@
      +fee = 3
      --- a/us/la.conf
      +++ b/us/la.conf
      @@ -1 +0,0 @@
      -fee = 3
      --- a/us/sf.conf
      +++ b/us/sf.conf
      @@ -1,2 +1 @@
      -fee = 3
       tip = 1
      Setting  Before  After  Saved
      fee           2      1      1

      Would save 1 of 3 setting lines, changing 3 files. Add --write to do it.
      """

    expect_report("rides --diff", expected)
  })
}

test "--diff shows comments that swap places with their values" with scenarios {
  files = files_of([
    ("us/nyc.conf", "# Old rate.\nfee = 2\n"),
    ("us/nyc/jfk.conf", "# Airport.\nfee = 5\n"),
    ("us/nyc/lga.conf", "fee = 5\n"),
    ("us/nyc/soho.conf", ""),
  ])

  with_tree(files, () => {
    expected = """
      --- a/us/nyc.conf
      +++ b/us/nyc.conf
      @@ -1,2 +1,2 @@
      -# Old rate.
      -fee = 2
      +# Airport.
      +fee = 5
      --- a/us/nyc/jfk.conf
      +++ b/us/nyc/jfk.conf
      @@ -1,2 +0,0 @@
      -# Airport.
      -fee = 5
      --- a/us/nyc/lga.conf
      +++ b/us/nyc/lga.conf
      @@ -1 +0,0 @@
      -fee = 5
      --- a/us/nyc/soho.conf
      +++ b/us/nyc/soho.conf
      @@ -0,0 +1,2 @@
      +# Old rate.
      +fee = 2
      Setting  Before  After  Saved
      fee           3      2      1

      Would save 1 of 3 setting lines, changing 4 files. Add --write to do it.
      """

    expect_report("rides --diff", expected)
  })
}

test "--diff quotes a name with a space, and shows the note for an unused line" with scenarios {
  files = files_of([
    ("us/new york.conf", "# Usual rate.\nfee = 2  # net\ntip = 1\n"),
    ("us/new york/jfk.conf", "fee = 5\n"),
  ])

  with_tree(files, () => {
    expected = """
      --- "a/us/new york.conf"
      +++ "b/us/new york.conf"
      @@ -1,3 +1,4 @@
       # Usual rate.
      -fee = 2  # net
      +# Removed, as no zone used it: fee = 2  # net
      +
       tip = 1
      Setting  Before  After  Saved
      fee           2      1      1

      Would save 1 of 3 setting lines, changing 1 file. Add --write to do it.
      """

    expect_report("rides --diff", expected)
  })
}

test "--diff names a file that isn't UTF-8 by its real bytes" with scenarios {
  name = "br/s{system.decode_file_name([0xe3])}o.conf"
  files = files_of([("br.conf", "unit = km\n"), (name[..], "unit = km\n")])
  with_tree(files, () => {
    expect run_command("rides --diff").stdout.lines()[..2]
      == [`--- "a/br/s\343o.conf"`, `+++ "b/br/s\343o.conf"`]
  })
}
