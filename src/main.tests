// These tests run the real main on a simulated machine.
import server/scenarios { CommandResult, read_file, run_command, write_file }
import ./helpers { files_of }

// Hoisting these changes the city's fee, which needs an override, and creates the country's file.
fn given() -> Files {
  files_of([
    ("us/nyc.conf", "fee = 2\nunit = mi\n"),
    ("us/nyc/jfk.conf", "# airport\nfee = 3\n"),
    ("us/nyc/lga.conf", "fee = 3\ntip = 1\n"),
    ("us/nyc/soho.conf", "unit = mi\n"),
    ("us/sf/sfo.conf", "unit = mi\n"),
  ])
}

fn with_tool(scene: fn()) {
  scenarios.run(main, autostart: false, () => {
    for name, text in given() { write_file("rides/{name}", text) }
    scene()
  })
}

fn on_disk() -> Files {
  var files: Files = Map()
  for name in given().keys() + ["us.conf", "us/sf.conf"] {
    if read_file("rides/{name}") is some(text) { files[name] = text }
  }

  files
}

const savings_table = """
  Setting  Before  After  Saved
  unit          3      1      2
  fee           3      2      1
  """

test "the report shows what would be saved, and nothing is written" with scenarios {
  with_tool(() => {
    write_file("rides/.git/broken.conf", "hidden")
    write_file("rides/us/README", "not a settings file")
    ending = "Would save 3 of 7 setting lines, changing 6 files. Add --write to do it."
    expect run_command("rides") == CommandResult { stdout: "{savings_table}\n\n{ending}\n" }
    expect on_disk() == given()
  })
}

fn expect_refusal(arguments: Str, exit_code: Int, message: Str) {
  expect run_command(arguments) == CommandResult { exit_code, stderr: "hoist: {message}\n" }
  expect on_disk() == given()
}

test "a file that isn't understood stops the run" with scenarios {
  with_tool(() => {
    write_file("rides/z.conf", "a = 1\na = 2\n")
    expect_refusal("rides", 1, "z.conf:2: this key is already set in this file")
    write_file("rides/a/b/c/d.conf", "")
    expect_refusal("rides", 1, "a/b/c/d.conf: this is deeper than COUNTRY/CITY/ZONE.conf")
    write_file("rides/z.conf", [0xff])
    expect_refusal("rides", 2, "rides/z.conf: it isn't UTF-8 text")
  })
}

test "a missing or empty tree is an error" with scenarios {
  with_tool(() => {
    write_file("other/README", "")
    expect_refusal("other", 2, "other: there are no .conf files")
    expect_refusal("nowhere", 2, "nowhere: no such file or folder")
  })
}
