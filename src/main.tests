// These tests run the real main on a simulated machine, for its main job. Those in command/ take a
// subject each, and share the helpers that are marked pub here.
import server/scenarios { CommandResult, run_command, write_file }
import ./helpers { expect_zone_kept, files_of, lines_of, pinned_lines, unset_keys }
import ./samples { Sample }
import ./tree { Files }

// Runs `scene` on a machine that has hoist, and no files yet.
pub fn with_machine(scene: fn()) { scenarios.run(main, autostart: false, () => scene()) }

// Runs `scene` on a machine that has `files` in the folder `rides`.
pub fn with_tree(files: Files, scene: fn()) {
  with_machine(() => {
    for name, text in files { write_file("rides/{name}", text) }
    scene()
  })
}

// Every .conf file in `rides`, found without knowing which there should be, so a stray one shows.
pub fn read_tree() -> Files {
  scenarios.main_host().run_function(() => {
    rides = io.Folder.open_to_read("rides")
    names = rides.walk(enter: _ => true).map(entry => copy entry.name)
    Map.of(
      names.filter(name => name.ends_with(".conf")),
      name => (copy name, rides.read(name).utf8_lossy()),
    )
  })
}

// The run succeeds, and prints just these lines.
pub fn expect_report(arguments: Str, expected: Str) {
  expect run_command(arguments) == CommandResult { stdout: "{expected}\n" }
}

// The run prints just this error, and changes no file.
pub fn expect_refusal(arguments: Str, exit_code: Int, message: Str) {
  before = read_tree()
  expect run_command(arguments) == CommandResult { exit_code, stderr: "hoist: {message}\n" }
  expect read_tree() == before
}

pub fn expect_sample_kept(sample: Sample) {
  files = read_tree()
  for zone in sample.zones { expect_zone_kept(sample.files, files, zone) }
  expect pinned_lines(files) == pinned_lines(sample.files)
}

pub fn stopped_saving(problem: Str) -> CommandResult {
  CommandResult { exit_code: 3, stderr: "hoist: {problem}. {after_failed_save}\n" }
}

pub const one_more = "With --unset, 1 more setting line would be saved."

// Hoisting these changes the city's fee, which needs an override, and creates the country's file.
pub fn small_tree() -> Files {
  files_of([
    ("us/nyc.conf", "fee = 2\nunit = mi\n"),
    ("us/nyc/jfk.conf", "# airport\nfee = 3\n"),
    ("us/nyc/lga.conf", "fee = 3\ntip = 1\n"),
    ("us/nyc/soho.conf", "unit = mi\n"),
    ("us/sf/sfo.conf", "unit = mi\n"),
  ])
}

pub const savings_table = """
  Setting  Before  After  Saved
  unit          3      1      2
  fee           3      2      1
  """

pub const nothing_left = "Nothing to save in 4 setting lines."

// What has to follow the total. `shortest` is what a further run with --unset left.
fn expected_ending(before: Files, after: Files, shortest: Files) -> Text {
  missed = samples.keys.sum(key => lines_of(after, key).size - lines_of(shortest, key).size)
  if missed == 1 { return "{one_more}\n" }
  if missed != 0 {
    return "With --unset, {missed} more setting lines would be saved.\n"
  }

  var rows = ""
  for name in after.keys().sorted() {
    for key in unset_keys(after[name]).sorted() {
      if not unset_keys(before.get(name) else "").has(key) { rows += "{name}: {key}\n" }
    }
  }

  if rows == "" { "" } else { "\nNew unset lines:\n{rows}" }
}

test "the report shows what would be saved, and nothing is written" with scenarios {
  var files = small_tree()
  files[".git/broken.conf"] = "hidden"
  with_tree(files, () => {
    write_file("rides/us/README", "not a settings file")
    ending = "Would save 3 of 7 setting lines, changing 6 files. Add --write to do it."
    expect_report("rides", "{savings_table}\n\n{ending}")
    expect read_tree() == files
  })
}

test "--write changes the files, and then there's nothing left to save" with scenarios {
  with_tree(small_tree(), () => {
    ending = "Saved 3 of 7 setting lines, changing 6 files."
    expect_report("rides --write", "{savings_table}\n\n{ending}")
    expect read_tree() == files_of([
      ("us.conf", "unit = mi\n"),
      ("us/nyc.conf", "# airport\nfee = 3\n"),
      ("us/nyc/jfk.conf", ""),
      ("us/nyc/lga.conf", "tip = 1\n"),
      ("us/nyc/soho.conf", "fee = 2\n"),
      ("us/sf/sfo.conf", ""),
    ])

    expect_report("rides --write", nothing_left)
  })
}

test "every number in the report is borne out by the files on the disk" (seed: u64) with scenarios {
  sample = samples.generate(seed)
  arguments = each("rides --write", "rides --write --unset")
  with_tree(sample.files, () => {
    outcome = run_command(arguments)
    expect outcome.exit_code == 0
    expect_sample_kept(sample)

    after = read_tree()
    expect run_command("rides --write --unset").exit_code == 0
    ending = expected_ending(sample.files, after, read_tree())
    expect outcome.stdout.ends_with(ending)

    printed = outcome.stdout.trim_suffix(ending).lines().map(line => line.words().list())
    var total = 0, saved = 0
    for key in samples.keys {
      (was, now) = (lines_of(sample.files, key).size, lines_of(after, key).size)
      rows = printed.filter(words => words.first() == key).map(words => words.join(" "))
      expect rows.join("\n") == if now == was { "" } else { "{key} {was} {now} {was - now}" }
      total += was
      saved += was - now
    }

    changed = after.count((name, text) => sample.files.get(name) != text)
    numbers: List<Int> = if changed == 0 { [total] } else { [saved, total, changed] }
    expect printed[printed.size - 1].filter_map(word => word.to_int()) == numbers
  })
}
