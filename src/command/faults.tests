// Runs that are cut short, or that meet another run or an editor.
import sim
import server/scenarios { check_concurrent, read_file, run_command, write_file }
import ../helpers { files_of, lines_of, model_settings, unset_keys }
import ../main { expect_report, expect_sample_kept, nothing_left, read_tree, small_tree, with_tree }
import ../samples { Sample }

fn expect_nothing_lost() {
  files = read_tree()
  for zone in ["us/nyc/jfk", "us/nyc/lga", "us/nyc/soho", "us/sf/sfo"] {
    expect model_settings(files, zone) == model_settings(small_tree(), zone)
  }

  expect files.any((_, text) => text.contains("# airport\nfee = 3\n"))
}

test "a kill, a power cut or a bad disk changes no zone, and the next run finishes" with scenarios {
  set_time_limit(120s)
  with_tree(small_tree(), () => {
    first = simulate(() => run_command("rides --write"))
    expect_nothing_lost()
    if first.exit_code != 0 { expect run_command("rides --write").exit_code == 0 }
    expect_nothing_lost()
    expect_report("rides", nothing_left)
  })
}

test "a kill, a power cut or a bad disk loses no pin and no comment" with scenarios {
  set_time_limit(120s)

  // Comments go up, go down, join a pinned line and stay behind.
  files = files_of([
    ("c.conf", "# <unused>\nfee = 1\n# @pin\ntip = 1\n"),
    ("c/t.conf", "# <down>\r\nfee = 2\r\n"),
    ("c/t/a.conf", "# <up>\nfee = 3\ntip = 1 # <joins>\n"),
    ("c/t/b.conf", "fee = 3 # <up too>\ntip = 1 #@pin\n"),
    ("c/t/d.conf", ""),
  ])

  sample = Sample { files, zones: ["c/t/a", "c/t/b", "c/t/d"] }
  with_tree(sample.files, () => {
    first = simulate(() => run_command("rides --write"))
    expect_sample_kept(sample)
    if not first.stdout.contains("Saved") { expect run_command("rides --write").exit_code == 0 }

    expect_sample_kept(sample)
    expect read_file("rides/c.conf")?.contains("# <unused>\n") == true
    expect_report("rides", nothing_left)
  })
}

test "a kill, a power cut or a bad disk gives no unset zone a value" with scenarios {
  set_time_limit(120s)

  // With the option, the fee rises to the country, once s.conf is created and x.conf is changed.
  // Without it, the fee only rises to city t, and no file may gain one.
  files = files_of([
    ("c/s/a.conf", ""),
    ("c/s/b.conf", "unset fee # <ended>\n"),
    ("c/t/a.conf", "fee = 5\n"),
    ("c/t/b.conf", "fee = 5\n"),
    ("c/t/c.conf", "fee = 5\n"),
    ("c/t/d.conf", "unset fee\n"),
    ("c/u.conf", "fee = 5\n"),
    ("c/v.conf", "fee = 5\n"),
    ("c/w.conf", "fee = 5\n"),
    ("c/x.conf", ""),
  ])

  sample = Sample { files, zones: files.keys().map(name => name.replace(".conf", "")) }
  (option, line_count) = each(("", 5), (" --unset", 4))
  with_tree(sample.files, () => {
    _ = simulate(() => run_command("rides --write{option}"))
    expect_sample_kept(sample)
    for name, text in read_tree() {
      expect option != "" or unset_keys(text).size <= unset_keys(files.get(name) else "").size
    }

    expect run_command("rides --write{option}").exit_code == 0
    expect_sample_kept(sample)
    expect lines_of(read_tree(), "fee").size == line_count
  })
}

test "two runs at once act as if one ran after the other" with scenarios {
  set_time_limit(120s)
  with_tree(
    small_tree(),
    () => check_concurrent(each("rides", "rides --write"), each("rides", "rides --write")),
  )
}

test "a file that's edited or created after the tree was read isn't overwritten" with scenarios {
  name = each("rides/us/nyc/lga.conf", "rides/us.conf")
  with_tree(small_tree(), () => {
    scenarios.set_disk_fault(:slow(1s))
    process = scenarios.start_command("rides --write")

    // This override is the first thing to be saved.
    scenarios.wait_for(10m, () => read_file("rides/us/nyc/soho.conf")?.contains("fee") == true)
    write_file(name, "edited = yes\n")
    expect process.wait_for_exit(10m) == 3
    expect read_file(name) == "edited = yes\n"
  })
}
