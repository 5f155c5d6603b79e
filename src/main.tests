// These tests run the real main on a simulated machine.
import sim
import server/scenarios { CommandResult, check_concurrent, read_file, run_command, write_file }
import ./helpers { files_of, model_settings }
import ./tree { Files }

// Hoisting these changes the city's fee, which needs an override, and creates the country's file.
fn given() -> Files {
  files_of([
    ("us/nyc.conf", "fee = 2\nunit = mi\n"),
    ("us/nyc/jfk.conf", "# airport\nfee = 3\n"),
    ("us/nyc/lga.conf", "fee = 3\ntip = 1\n"),
    ("us/nyc/soho.conf", "unit = mi\n"),
    ("us/sf/sfo.conf", "unit = mi\n"),
  ])
}

fn with_tool(scene: fn()) {
  scenarios.run(main, autostart: false, () => {
    for name, text in given() { write_file("rides/{name}", text) }
    scene()
  })
}

fn on_disk() -> Files {
  var files: Files = Map()
  for name in given().keys() + ["us.conf", "us/sf.conf"] {
    if read_file("rides/{name}") is some(text) { files[name] = text }
  }

  files
}

const savings_table = """
  Setting  Before  After  Saved
  unit          3      1      2
  fee           3      2      1
  """

test "the report shows what would be saved, and nothing is written" with scenarios {
  with_tool(() => {
    write_file("rides/.git/broken.conf", "hidden")
    write_file("rides/us/README", "not a settings file")
    ending = "Would save 3 of 7 setting lines, changing 6 files. Add --write to do it."
    expect run_command("rides") == CommandResult { stdout: "{savings_table}\n\n{ending}\n" }
    expect on_disk() == given()
  })
}

fn expect_refusal(arguments: Str, exit_code: Int, message: Str) {
  expect run_command(arguments) == CommandResult { exit_code, stderr: "hoist: {message}\n" }
  expect on_disk() == given()
}

test "a file that isn't understood stops the run" with scenarios {
  with_tool(() => {
    write_file("rides/z.conf", "a = 1\na = 2\n")
    expect_refusal("rides --write", 1, "z.conf:2: this key is already set in this file")
    write_file("rides/a/b/c/d.conf", "")
    expect_refusal("rides --write", 1, "a/b/c/d.conf: this is deeper than COUNTRY/CITY/ZONE.conf")
    write_file("rides/z.conf", [0xff])
    expect_refusal("rides --write", 2, "rides/z.conf: it isn't UTF-8 text")
  })
}

test "a missing or empty tree is an error" with scenarios {
  with_tool(() => {
    write_file("other/README", "")
    expect_refusal("other", 2, "other: there are no .conf files")
    expect_refusal("nowhere", 2, "nowhere: no such file or folder")
  })
}

const nothing_left = CommandResult { stdout: "Nothing to save in 4 setting lines.\n" }

test "--write changes the files, and then there's nothing left to save" with scenarios {
  with_tool(() => {
    ending = "Saved 3 of 7 setting lines, changing 6 files."
    expect run_command("rides --write") == CommandResult { stdout: "{savings_table}\n\n{ending}\n" }
    expect on_disk() == files_of([
      ("us.conf", "unit = mi\n"),
      ("us/nyc.conf", "# airport\nfee = 3\n"),
      ("us/nyc/jfk.conf", ""),
      ("us/nyc/lga.conf", "tip = 1\n"),
      ("us/nyc/soho.conf", "fee = 2\n"),
      ("us/sf/sfo.conf", ""),
    ])

    expect run_command("rides --write") == nothing_left
  })
}

fn expect_nothing_lost() {
  files = on_disk()
  for zone in ["us/nyc/jfk", "us/nyc/lga", "us/nyc/soho", "us/sf/sfo"] {
    expect model_settings(files, zone) == model_settings(given(), zone)
  }

  expect files.any((_, text) => text.contains("# airport\nfee = 3\n"))
}

test "a kill, a power cut or a bad disk changes no zone, and the next run finishes" with scenarios {
  set_time_limit(120s)
  with_tool(() => {
    first = simulate(() => run_command("rides --write"))
    expect_nothing_lost()
    if first.exit_code != 0 { expect run_command("rides --write").exit_code == 0 }
    expect_nothing_lost()
    expect run_command("rides") == nothing_left
  })
}

test "two runs at once act as if one ran after the other" with scenarios {
  set_time_limit(120s)
  with_tool(() => check_concurrent(each("rides", "rides --write"), each("rides", "rides --write")))
}

test "a file that's edited or created after the tree was read isn't overwritten" with scenarios {
  name = each("rides/us/nyc/lga.conf", "rides/us.conf")
  with_tool(() => {
    scenarios.set_disk_fault(:slow(1s))
    process = scenarios.start_command("rides --write")
    scenarios.wait_for(10m, () => on_disk() != given())
    write_file(name, "edited = yes\n")
    expect process.wait_for_exit(10m) == 3
    expect read_file(name) == "edited = yes\n"
  })
}

test "--diff shows each change" with scenarios {
  with_tool(() => {
    write_file("small/us/la.conf", "fee = 3\n")
    write_file("small/us/sf.conf", "fee = 3\ntip = 1\n")
    expected = """
      --- /dev/null
      +++ b/us.conf
      @@ -0,0 +1 @@
      +fee = 3
      --- a/us/la.conf
      +++ b/us/la.conf
      @@ -1 +0,0 @@
      -fee = 3
      --- a/us/sf.conf
      +++ b/us/sf.conf
      @@ -1,2 +1 @@
      -fee = 3
       tip = 1
      Setting  Before  After  Saved
      fee           2      1      1

      Would save 1 of 3 setting lines, changing 3 files. Add --write to do it.
      """

    expect run_command("small --diff") == CommandResult { stdout: "{expected}\n" }
  })
}
