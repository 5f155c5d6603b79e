// What --diff prints.
import system
import server/scenarios { run_command }
import ../helpers { files_of }
import ../main { expect_report, with_tree }

test "--diff shows each change" with scenarios {
  files = files_of([("us/la.conf", "fee = 3\n"), ("us/sf.conf", "fee = 3\ntip = 1\n")])
  with_tree(files, () => {
    expected = """
      --- /dev/null
      +++ b/us.conf
      @@ -0,0 +1 @@
      +fee = 3
      --- a/us/la.conf
      +++ b/us/la.conf
      @@ -1 +0,0 @@
      -fee = 3
      --- a/us/sf.conf
      +++ b/us/sf.conf
      @@ -1,2 +1 @@
      -fee = 3
       tip = 1
      Setting  Before  After  Saved
      fee           2      1      1

      Would save 1 of 3 setting lines, changing 3 files. Add --write to do it.
      """

    expect_report("rides --diff", expected)
  })
}

test "--diff names a file that isn't UTF-8 by its real bytes" with scenarios {
  name = "br/s{system.decode_file_name([0xe3])}o.conf"
  files = files_of([("br.conf", "unit = km\n"), (name[..], "unit = km\n")])
  with_tree(files, () => {
    expect run_command("rides --diff").stdout.lines()[..2]
      == [`--- "a/br/s\343o.conf"`, `+++ "b/br/s\343o.conf"`]
  })
}
