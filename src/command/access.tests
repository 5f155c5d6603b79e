// Who owns, and who may read, the files that a run creates or changes.
import io
import sim
import server/scenarios { read_file, run_command, write_file }
import ../helpers { Access }
import ../main {
  expect_report, expect_sample_kept, read_tree, savings_table, stopped_saving, with_machine,
}
import ../samples { Sample }
import ../tree { Files }

fn service(mode: Int) -> Access { Access { user: 70, group: 80, mode } }

fn colleague(mode: Int) -> Access { Access { user: 71, group: 81, mode } }

fn write_with(name: Str, text: Str, access: Access) {
  write_file("rides/{name}", text)
  scenarios.main_host().run_function(() => helpers.set_access(name, access))
}

fn access_of(name: Str) -> Access? {
  scenarios.main_host().run_function(() => helpers.access_of(name))
}

// A colleague of the service, who isn't root, runs hoist. The pattern has nothing to change.
fn with_colleague(pattern: Access, scene: fn()) {
  with_machine(() => {
    write_with("us/nyc/ewr.conf", "fee = 4\n", pattern)
    for zone in ["jfk", "lga"] {
      write_with("us/nyc/{zone}.conf", "fee = 5\n", colleague(0o600))
    }

    scenarios.main_host().edit_disk(machine => {
      machine.user = colleague(0).user
      machine.group = colleague(0).group
      machine.default_umask = 0o077
    })

    scene()
  })
}

test "only the service can read a lifted token, whatever root's umask is" with scenarios {
  umask = each(0o022, 0o027, 0o077)
  with_machine(() => {
    zones = ["us/nyc/jfk.conf", "us/nyc/lga.conf"]
    for zone in zones { write_with(zone, "token = s3\n", service(0o640)) }
    scenarios.main_host().edit_disk(machine => { machine.default_umask = umask })
    expected = """
      Setting  Before  After  Saved
      token         2      1      1

      Saved 1 of 2 setting lines, changing 3 files.
      """

    expect_report("rides --write", expected)
    expect read_file("rides/us/nyc.conf") == "token = s3\n"
    expect access_of("us/nyc.conf") == service(0o640)
    for zone in zones { expect access_of(zone) == service(0o640) }
    expect_report("rides --write", "Nothing to save in 1 setting line.")
  })
}

test "a country's new file and a city's each follow the first file below them" with scenarios {
  with_machine(() => {
    write_with("us/la/lax.conf", "unit = mi\nfee = 4\n", service(0o640))
    write_with("us/nyc/jfk.conf", "unit = mi\nfee = 5\n", service(0o664))
    write_with("us/nyc/lga.conf", "unit = mi\nfee = 5\n", service(0o600))
    ending = "Saved 3 of 6 setting lines, changing 5 files."
    expect_report("rides --write", "{savings_table}\n\n{ending}")
    expect read_file("rides/us.conf") == "unit = mi\n"
    expect access_of("us.conf") == service(0o640)
    expect read_file("rides/us/nyc.conf") == "fee = 5\n"
    expect access_of("us/nyc.conf") == service(0o664)
  })
}

test "a new file that can't be given away stays with whoever ran hoist" with scenarios {
  with_colleague(Access { ..colleague(0o440), user: service(0).user }, () => {
    expect run_command("rides --write").exit_code == 0
    expect access_of("us/nyc.conf") == colleague(0o640)
  })
}

test "a changed file that can't be given away goes to the user, with its mode" with scenarios {
  access = each(Access { ..colleague(0o660), user: service(0).user }, service(0o666))
  with_colleague(colleague(0o600), () => {
    scenarios.main_host().edit_disk(machine => { machine.user = 0 })
    write_with("us/nyc/jfk.conf", "fee = 5\ntip = 1\n", access)
    scenarios.main_host().edit_disk(machine => { machine.user = colleague(0).user })

    outcome = run_command("rides --write")
    expect outcome.exit_code == 0 and outcome.stderr == ""
    expect read_file("rides/us/nyc/jfk.conf") == "tip = 1\n"
    expect access_of("us/nyc/jfk.conf") == colleague(access.mode)
  })
}

test "a file that can't have its group is created just if it has the same readers" with scenarios {
  (for_group, for_others) = (each(0..8), each(0..8))
  mode = 0o600 + 8 * for_group + for_others
  with_colleague(service(mode), () => {
    outcome = run_command("rides --write")
    if (for_group >= 4) == (for_others >= 4) {
      expect outcome.exit_code == 0 and outcome.stderr == ""
      expect access_of("us/nyc.conf") == colleague(mode)
    } else {
      problem = "rides/us/nyc.conf: it can't be given the group of rides/us/nyc/ewr.conf"
      expect outcome == stopped_saving("{problem}, and that would change who may read it")
      expect scenarios.main_host().run_function(() => io.list_names("rides/us")) == ["nyc"]
      for zone in ["jfk", "lga"] { expect read_file("rides/us/nyc/{zone}.conf") == "fee = 5\n" }
    }
  })
}

test "after a kill, a power cut or a bad disk, every file is still the service's" with scenarios {
  set_time_limit(120s)
  zones: List<Text> = ["us/la/lax", "us/nyc/jfk", "us/nyc/lga"]
  files: Files =
    Map.of(zones, zone => ("{zone}.conf", "unit = mi\ncity = {zone.cut_last('/').0}\n"))
  sample = Sample { files, zones }
  with_machine(() => {
    for name, text in files { write_with(name, text, service(0o640)) }
    _ = simulate(() => run_command("rides --write"))
    expect_sample_kept(sample)
    for name, _ in read_tree() { expect access_of(name) == service(0o640) }

    expect run_command("rides --write").exit_code == 0
    expect_sample_kept(sample)
    for name in ["us.conf", "us/nyc.conf"] { expect access_of(name) == service(0o640) }
  })
}

test "a disk error isn't taken to mean that a file may not be given away" with scenarios {
  call = each(1, 2)
  with_machine(() => {
    for zone in ["jfk", "lga"] {
      write_with("us/nyc/{zone}.conf", "fee = 5\n", service(0o600))
    }

    fault = "error(FileControl.chown_in, {call}, failed(other))"
    expect simulate(replay: fault, () => run_command("rides --write")).exit_code == 3
    expect access_of("us/nyc.conf") is none
  })
}
