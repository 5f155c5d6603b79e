// Who may use the files that a save leaves, in generated trees on a fake disk.
import io
import random
import system { FakeDisk }
import ./audit
import ./helpers { Access, access_of, set_access }
import ./plan

with Fs, Disk, FileInfo, FileControl = FakeDisk.new()

// The byte order of paths made of these isn't their order name by name, by case or by number. Nor
// is it the order of their text, since the last isn't UTF-8.
fn place_names() -> List<Text> {
  ["a", "a-b", "a.b", "a.d", "ab", "B", "10", "9", "é", system.decode_file_name([0x80])]
}

// Zones agree on one key for their country and one for their city, so each missing file is needed.
fn add_places(folder: Str, edit given: Map<Text, Access>, edit rng: random.Rng) {
  rides = io.Folder.open_or_create("rides")
  var names = place_names()
  rng.shuffle(edit names)
  for name in names[..2 + rng.below(2)] {
    (place, is_zone) = (folder + name, folder.count("/") == 2)
    if not is_zone {
      rides.make_folders(place)
      add_places("{place}/", edit given, edit rng)
      if rng.below(3) > 0 { continue }
    }

    file = "{place}.conf"
    rides.save(file, if is_zone { "unit = mi\ncity = {folder}\n" } else { "" })
    given[file] = Access { user: rng.below(4), group: rng.below(4), mode: rng.below(0o1000) }
    set_access(file, given[file])
  }
}

// What each file has to have, whether it was given or is a missing one above those.
fn wanted_access(given: Map<Text, Access>) -> Map<Text, Access> {
  var wanted = copy given
  for file, _ in given {
    (folder, some(_)) = file.cut_last('/') else continue
    for place in [folder, folder.cut('/').0] {
      below = given.keys().filter(name => name.starts_with("{place}/"))
      pattern = given[below.sorted_by(name => system.raw_name_bytes(name))[0]]
      _ = wanted.get_or_insert("{place}.conf", Access { ..pattern, mode: pattern.mode | 0o200 })
    }
  }

  wanted
}

fn hoist_rides() {
  rides = io.Folder.open_to_edit("rides")
  files = load(rides)
  plan.Plan { waves, tallies, .. } = plan.for_files(files)
  save(rides, audit.audit(files, waves, tallies), files)
}

test "an old file keeps its access and a new one has its pattern's, under any umask" (seed: u64) {
  set_time_limit(120s)
  var rng = random.new(seed), given = Map<Text, Access>()
  Fs.ignores_modes = true
  add_places("", edit given, edit rng)
  Fs.default_umask = rng.below(0o1000)
  hoist_rides()
  for file, access in wanted_access(given) { expect access_of(file) == access }
}

fn add_two_zones() {
  for zone in ["jfk", "lga"] { Fs.write_file("rides/us/nyc/{zone}.conf", "token = s3\n") }
}

test "a file can be created on a disk that has one mode for all" {
  Fs.fixed_mode = 0o755
  add_two_zones()
  hoist_rides()
  expect io.read_text("rides/us/nyc.conf") == "token = s3\n"
}

test "set-ID and sticky bits aren't copied" {
  add_two_zones()
  set_access("us/nyc/jfk.conf", Access { user: 70, group: 80, mode: 0o7750 })
  hoist_rides()
  expect access_of("us/nyc.conf") == Access { user: 70, group: 80, mode: 0o750 }
}

test "whichever call the disk fails, no file is left with another owner, group or mode" {
  set_time_limit(120s)
  access = Access { user: 70, group: 80, mode: each(0o600, 0o640, 0o664) }
  var calls_before_failure = 0
  loop {
    // This run changes a country's file and two zones', and creates a city's.
    io.remove_tree("rides")
    Fs.write_file("rides/us.conf", "unit = mi\n")
    for zone in ["jfk", "lga"] {
      Fs.write_file("rides/us/nyc/{zone}.conf", "unit = mi # why\nfee = 5\n")
    }

    for file in ["us.conf", "us/nyc/jfk.conf", "us/nyc/lga.conf"] { set_access(file, access) }

    Fs.failing_calls = [calls_before_failure]
    hoist_rides() catch _ {}
    if not Fs.failing_calls.is_empty() { break }

    for file, _ in load(io.Folder.open_to_read("rides")) { expect access_of(file) == access }
    calls_before_failure += 1
  }

  // The last run ended before its fault was due.
  Fs.failing_calls = []
  expect access_of("us/nyc.conf") == access and io.read_text("rides/us/nyc/lga.conf") == ""
}
