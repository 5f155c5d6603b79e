// Runs on a folder inside a tree, whose zones may inherit settings from outside it.
import file_details
import io
import server/scenarios { CommandResult, read_file, run_command, write_file }
import ../helpers { files_of }
import ../main { expect_report, expect_sample_kept, read_tree, with_machine, with_tree }
import ../samples

// `file` is below the simulated machine's working folder.
fn inherits(folder: Str, file: Str) -> CommandResult {
  problem = "{folder}: it seems to inherit settings from /here/{file}"
  CommandResult { exit_code: 2, stderr: "hoist: {problem}. Run hoist on the top of the tree.\n" }
}

fn with_toll(scene: fn()) {
  files = files_of([
    ("us.conf", "toll = 9\n"),
    ("us/nyc/jfk.conf", "fee = 5\n"),
    ("us/nyc/lga.conf", "fee = 4\n"),
    ("us/nyc/soho.conf", "fee = 3\n"),
    ("us/nyc/pier.conf", "unset toll\n"),
  ])

  with_tree(files, () => {
    write_file("rides.conf", "port = 80\n")
    scene()
    expect read_tree() == files
  })
}

// Each kind is "file", "link", "folder" or "missing". `depth` is that of the deepest settings file.
table file_to_name(depth: Int, own_kind: Str, parent_kind: Str) -> Str? {
  0 or 1 | "file" or "link" | _                => "a/b/c.conf"
  0      | _                | "file" or "link" => "a/b.conf"
  _      | _                | _                => none
}

test "a run on a country's or a city's folder is refused, with any options" with scenarios {
  folder = each("rides/us", "rides/us/nyc", "rides/us/nyc/.", "rides/us/nyc/..")
  with_toll(() => {
    for options in ["--write", "", "--diff", "--write --diff --unset --prune"] {
      expect run_command("{folder} {options}") == inherits(folder, "rides/us.conf")
    }

    expect_report("rides", "Nothing to save in 5 setting lines.")
  })
}

test "a city's folder is refused for its own file, if its country has one too" with scenarios {
  files = files_of([
    ("us.conf", "unit = mi\n"),
    ("us/nyc.conf", "toll = 9\n"),
    ("us/nyc/pier.conf", "unset toll\n"),
  ])

  with_tree(files, () => {
    expect run_command("rides/us/nyc --write") == inherits("rides/us/nyc", "rides/us/nyc.conf")
    expect read_tree() == files
  })
}

test "a country with no file of its own inherits nothing" with scenarios {
  zones = [("us/nyc/jfk.conf", "fee = 5\n"), ("us/nyc/lga.conf", "fee = 5\n")]
  with_tree(files_of(zones[..] + [("uk.conf", "fee = 2\n")]), () => {
    write_file("rides.conf", "port = 80\n")
    expected = """
      Setting  Before  After  Saved
      fee           2      1      1

      Would save 1 of 2 setting lines, changing 3 files. Add --write to do it.
      """

    expect_report("rides/us", expected)
  })
}

test "a run on any folder inside a tree changes no zone's settings" (seed: u64) with scenarios {
  set_time_limit(120s)
  sample = samples.generate(seed)
  with_tree(sample.files, () => {
    var folders = Set<Str>()
    for zone in sample.zones {
      if zone.has('/') { folders.extend([zone.cut_last('/').0, zone.cut('/').0]) }
    }

    for folder in folders {
      above = [folder, folder.cut('/').0].map(place => "rides/{place}.conf")
      outcome = run_command("rides/{folder} --write --unset --prune")
      match above.first_where(file => read_file(file) is not none) {
        some(nearest) => { expect outcome == inherits("rides/{folder}", nearest) }
        none => { expect outcome.exit_code == 0 }
      }
    }

    expect_sample_kept(sample)
  })
}

test "a folder is refused just for its depth and the files above its real path" with scenarios {
  set_time_limit(120s)
  kinds = ["file", "link", "folder", "missing"]
  (depth, own_kind, parent_kind) = (each(0..3), each(kinds), each(kinds))
  with_machine(() => {
    for file in ["{"d/".repeat(depth)}e.conf", "f.conf", ".git/g/h.conf", "docs/old/README"] {
      write_file("a/b/c/{file}", "")
    }

    for unrelated in ["a.conf", "a/b/other.conf", "links.conf", "links/c.conf"] {
      write_file(unrelated, "")
    }

    scenarios.main_host().run_function(() => {
      here = io.Folder.open_to_edit(".")
      file_details.make_symlink_below(here, "links/c", "../a/b/c")
      for (name, kind) in [("a/b/c.conf", own_kind), ("a/b.conf", parent_kind)] {
        if kind == "file" { here.save(name, "") }
        if kind == "folder" { here.make_folders(name) }
        if kind == "link" {
          file_details.make_symlink_below(here, name, "{"../".repeat(name.count("/"))}a.conf")
        }
      }
    })

    for folder in ["a/b/c", "a/b/c/", "a/b/c/.", "a/b/c/docs/..", "/here/a/b/c", "links/c"] {
      match file_to_name(depth, own_kind, parent_kind) {
        some(file) => { expect run_command(folder) == inherits(folder, file) }
        none => expect_report(folder, "Nothing to save in 0 setting lines.")
      }
    }
  })
}
