// Which files --prune deletes, and how the report and the diff show them.
import io
import sim
import server/scenarios { CommandResult, check_concurrent, read_file, run_command, write_file }
import ../helpers { Access, files_of }
import ../main { expect_report, expect_sample_kept, one_more, read_tree, stopped_saving, with_tree }
import ../samples { Sample }
import ../tree { Files }

fn without(files: Files, names: [Str]) -> Files {
  var rest = copy files
  for name in names { _ = rest.swap_remove(name) }
  rest
}

// The files that a model would delete from what a run without --prune left, in order.
fn model_needless(sample: Sample, files: Files) -> List<Text> {
  files.keys().sorted().filter(name => {
    is_zone = sample.zones.has(name.replace(".conf", ""))
    not is_zone and not files[name].has('#') and helpers.model_file(files[name]).settings.is_empty()
  })
}

// With --prune, d.conf is deleted as it was found, and c/t.conf once it has been emptied.
fn prunable() -> Sample {
  files = files_of([
    ("c.conf", "fee = 3 # @pin\n"),
    ("c/t.conf", "fee = 3 # <why>\n"),
    ("c/t/a.conf", ""),
    ("d.conf", "\n"),
    ("d/u.conf", ""),
  ])

  Sample { files, zones: ["c/t/a", "d/u"] }
}

test "--prune deletes a city's file that the run empties, but only with --write" with scenarios {
  files = files_of([
    ("us.conf", "unit = mi\n"),
    ("us/nyc.conf", "unit = mi\n"),
    ("us/nyc/jfk.conf", "fee = 5\n"),
    ("us/nyc/lga.conf", "fee = 4\n"),
    ("us/la.conf", "tip = 1\n"),
    ("us/la/lax.conf", "unit = mi\n"),
  ])

  with_tree(files, () => {
    rows = """
      Setting  Before  After  Saved
      unit          3      1      2
      """

    total = "2 of 6 setting lines, changing 2 files."
    dry_run = "{rows}\n\nWould save {total} Add --write to do it."
    expect_report("rides --prune", "{dry_run}\n\nFiles to delete:\nus/nyc.conf")
    expect read_tree() == files

    expect_report("rides --prune --write", "{rows}\n\nSaved {total}\n\nDeleted files:\nus/nyc.conf")
    var left = without(files, ["us/nyc.conf"])
    left["us/la/lax.conf"] = ""
    expect read_tree() == left
    expect_report("rides --prune", "Nothing to save in 4 setting lines.")
  })
}

test "files that were already blank are deleted, but only with --prune" with scenarios {
  files = files_of([
    ("us.conf", ""),
    ("us/nyc.conf", "\n  \n"),
    ("us/nyc/jfk.conf", "fee = 5\n"),
    ("us/la.conf", "unset toll  # @pin\n"),
    ("us/la/lax.conf", "fee = 4\n"),
    ("us-west.conf", "\n"),
    ("us-west/sf/sfo.conf", "fee = 3\n"),
  ])

  with_tree(files, () => {
    total = "Nothing to save in 4 setting lines."
    expect_report("rides --write", total)
    expect read_tree() == files

    deleted = ["us-west.conf", "us.conf", "us/nyc.conf"]
    expect_report("rides --write --prune", "{total}\n\nDeleted files:\n{deleted.join("\n")}")
    expect read_tree() == without(files, deleted)
  })
}

test "--prune keeps a file that has a comment, or is all there is of a zone" with scenarios {
  files = files_of([
    ("fr.conf", ""),
    ("us.conf", "unit = mi\n"),
    ("us/bos.conf", "unit = mi\n"),
    ("us/la.conf", "# Ask legal first.\n\nunit = mi\n"),
    ("us/la/lax.conf", ""),
    ("us/nyc.conf", "unit = mi  # by law\n"),
    ("us/nyc/jfk.conf", ""),
    ("us/sf.conf", "unset toll  # ended\n"),
    ("us/sf/sfo.conf", ""),
  ])

  with_tree(files, () => {
    write_file("rides/us/bos/README", "No pickup zones yet.\n")
    expect run_command("rides --prune --write").stdout.ends_with("Deleted files:\nus/nyc.conf\n")

    var left = without(files, ["us/nyc.conf"])
    left["us.conf"] = "unit = mi  # by law\n"
    left["us/bos.conf"] = ""
    left["us/la.conf"] = "# Ask legal first.\n"
    left["us/sf.conf"] = "# Removed, as no zone needed it: unset toll  # ended\n"
    expect read_tree() == left
  })
}

test "a file that's emptied counts as changed, whether --prune keeps it or not" with scenarios {
  files = files_of([
    ("us.conf", "unit = mi\n"),
    ("us/bos.conf", "unit = mi\n"),
    ("us/la.conf", "# Ask legal first.\n\nunit = mi\n"),
    ("us/la/lax.conf", ""),
    ("us/nyc.conf", "unit = mi\n"),
    ("us/nyc/jfk.conf", ""),
  ])

  with_tree(files, () => {
    expected = """
      Setting  Before  After  Saved
      unit          4      1      3

      Saved 3 of 4 setting lines, changing 3 files.

      Deleted files:
      us/nyc.conf
      """

    expect_report("rides --prune --write", expected)
  })
}

test "--prune only differs by the files that it lists, which are gone" (seed: u64) with scenarios {
  set_time_limit(120s)
  sample = samples.generate(seed)
  arguments = each("rides --write", "rides --write --unset")
  with_tree(sample.files, () => {
    usual = run_command(arguments).stdout
    unpruned = read_tree()
    expect sample.files.all((name, _) => unpruned.has(name))

    scenarios.main_host().run_function(() => io.remove_tree("rides"))
    for name, text in sample.files { write_file("rides/{name}", text) }
    needless = model_needless(sample, unpruned)
    list = if needless.is_empty() { "" } else { "\nDeleted files:\n{needless.join("\n")}\n" }
    expect run_command("{arguments} --prune") == CommandResult { stdout: usual + list }
    expect read_tree() == without(unpruned, needless.map(name => name[..]))
    expect_sample_kept(sample)
  })
}

test "--prune's list ends the report, and leaves out a file that --unset fills" with scenarios {
  files = files_of([
    ("us.conf", ""),
    ("us/nyc.conf", ""),
    ("us/nyc/jfk.conf", "fee = 5\n"),
    ("us/nyc/lga.conf", "fee = 5\n"),
    ("us/nyc/soho.conf", "fee = 5\n"),
    ("us/nyc/pier.conf", "tip = 1\n"),
  ])

  with_tree(files, () => {
    dry_run = "Nothing to save in 4 setting lines.\n{one_more}"
    expect_report("rides --prune --diff", "{dry_run}\n\nFiles to delete:\nus.conf\nus/nyc.conf")

    expected = """
      Setting  Before  After  Saved
      fee           3      2      1

      Saved 1 of 4 setting lines, changing 5 files.

      New unset lines:
      us/nyc/pier.conf: fee

      Deleted files:
      us.conf
      """

    expect_report("rides --prune --unset --write", expected)
    expect read_file("rides/us/nyc.conf") == "fee = 5\n"
    expect read_file("rides/us.conf") is none
  })
}

test "--diff shows a deleted file with all of its old lines removed" with scenarios {
  zones = [("us/la/lax.conf", "fee = 4\n"), ("us/nyc/jfk.conf", "fee = 5\n")]
  cities = [("us/la.conf", "unit = mi\n"), ("us/nyc.conf", "unit = mi\n")]
  with_tree(files_of(zones[..] + cities), () => {
    expected = """
      --- /dev/null
      +++ b/us.conf
      @@ -0,0 +1 @@
      +unit = mi
      --- a/us/la.conf
      +++ /dev/null
      @@ -1 +0,0 @@
      -unit = mi
      --- a/us/nyc.conf
      +++ /dev/null
      @@ -1 +0,0 @@
      -unit = mi
      Setting  Before  After  Saved
      unit          2      1      1

      Saved 1 of 4 setting lines, changing 3 files.

      Deleted files:
      us/la.conf
      us/nyc.conf
      """

    expect_report("rides --prune --diff --write", expected)
    expect read_tree() == files_of(zones[..] + [("us.conf", "unit = mi\n")])
  })
}

test "--diff shows a deleted file's blank lines, even if they're all that it had" with scenarios {
  files = files_of([
    ("a.conf", "\n\t"),
    ("a/s.conf", ""),
    ("a/s/z.conf", ""),
    ("b.conf", "fee = 3\n"),
    ("b/t.conf", "\nfee = 3\ntip = 1\n"),
    ("b/t/z.conf", "tip = 2\n"),
  ])

  with_tree(files, () => {
    patch = run_command("rides --prune --diff").stdout.cut_text("Setting").0.lines()
    expect patch[..6] == [
      "--- a/a.conf",
      "+++ /dev/null",
      "@@ -1,2 +0,0 @@",
      "-",
      "-\t",
      `\ No newline at end of file`,
    ]
    expect patch[6..]
      == ["--- a/b/t.conf", "+++ /dev/null", "@@ -1,3 +0,0 @@", "-", "-fee = 3", "-tip = 1"]
  })
}

test "a file that can't be deleted stops the saving, and there's no report" with scenarios {
  files = files_of([("c/t.conf", ""), ("c/t/a.conf", "fee = 3\n")])
  with_tree(files, () => {
    scenarios.main_host().run_function(() => {
      helpers.set_access("c", Access { user: 0, group: 0, mode: 0o555 })
    })

    expect run_command("rides --prune --write")
      == stopped_saving("rides/c/t.conf: access is denied")
    expect read_tree() == files
  })
}

test "a file that's edited after it was read or emptied isn't deleted" with scenarios {
  (name, text) = (each("rides/d.conf", "rides/c/t.conf"), each("edited = yes\n", " \n"))
  with_tree(prunable().files, () => {
    scenarios.set_disk_fault(:slow(1s))
    process = scenarios.start_command("rides --prune --write")
    scenarios.wait_for(10m, () => read_file("rides/c/t.conf") == "")
    write_file(name, text)
    expect process.wait_for_exit(10m) == 3
    expect process.stdout() == ""
    expect read_file(name) == text
  })
}

test "after a kill, a power cut or a bad disk, a file that's listed is gone" with scenarios {
  set_time_limit(120s)
  sample = prunable()
  with_tree(sample.files, () => {
    first = simulate(() => run_command("rides --prune --write"))
    scenarios.power_loss()
    expect_sample_kept(sample)

    kept: List<Text> = ["c.conf", "c/t/a.conf", "d/u.conf"]
    left = read_tree().keys().sorted()
    expect kept.all(name => left.has(name))
    if first.stdout.cut_text("Deleted files:\n").1 is some(rows) {
      expect rows == "c/t.conf\nd.conf\n" and left == kept
    }

    expect run_command("rides --prune --write").exit_code == 0
    expect read_tree().keys().sorted() == kept
    expect_sample_kept(sample)
  })
}

test "a run that deletes files takes turns with any other" with scenarios {
  set_time_limit(120s)
  other = each("rides --prune", "rides --write", "rides --prune --write")
  with_tree(prunable().files, () => check_concurrent("rides --prune --write", other))
}
