// Plans and audits trees that have many places and many keys, but few lines. Any work for each
// place and each key together would go far past these limits.
import tasks
import ./audit
import ./comment_limit { TooManyComments }
import ./hoist { Tally }
import ./plan
import ./tree { Files }

const large = 20_000

fn audited_tallies(files: Files) -> Map<Text, Tally> {
  may_unset = each(false, true)
  tasks.isolated(limits: tasks.Limits { memory: 256 << 20 }, () => {
    plan.Plan { waves, tallies, .. } = plan.for_files(files, may_unset)
    audit.audit(files, waves, tallies, may_unset).tallies
  })
}

test "many rare keys are cheap, wherever their lines are" {
  set_time_limit(60s)

  // These are the places of a key's two lines, with the key's number for N.
  places =
    each(["c", "c/N"], ["c", "c/t/N"], ["c/t", "c/t/N"], ["c/N", "c/N/a"], ["c/N/a", "c/N/b"])

  var files: Files = Map()
  for n in 0..large {
    files["c/empty/{n}.conf"] = ""
    for place in places {
      files.get_or_insert("{place.replace("N", "{n}")}.conf", "").add("# why\ntoll.{n} = 1\n")
    }
  }

  expect audited_tallies(files).values() == List.filled(large, Tally { before: 2, after: 1 })
}

test "a tidy country with many zones and many explained settings is cheap" {
  set_time_limit(60s)
  var files: Files = Map()
  for n in 0..large {
    files.get_or_insert("c.conf", "").add("# why\ntoll.{n} = 1\n")
    files["c/t/{n}.conf"] = "fee = 3\n"
  }

  expect audited_tallies(files).get("fee") == Tally { before: large, after: 1 }
}

test "deleting many needless unset lines from above many zones is cheap" {
  set_time_limit(60s)
  above = each("unset toll.N", "toll.N = 2")
  var files: Files = Map()
  for n in 0..large {
    files.get_or_insert("c.conf", "").add("# why\n{above.replace("N", "{n}")}\n")
    files.get_or_insert("c/t.conf", "").add("unset toll.{n} # ended\n")
    files["c/t/{n}.conf"] = "toll.{n} = 1\n"
  }

  expect audited_tallies(files).values() == List.filled(large, Tally { before: 3, after: 1 })
}

test "refusing to give each of many zones all of their gathered comments is cheap" {
  set_time_limit(60s)
  var files: Files = Map()
  for n in 0..large { files["c/t/{n}.conf"] = "fee = 5  # agreed for zone {n}\n" }
  for wave in plan.for_files(files).waves { plan.apply(wave, edit files) }
  for n in 0..large * 3 / 5 { files["c/t/{n}.conf"] = "fee = 6\n" }

  expect audited_tallies(files) fails TooManyComments { file: "c/t.conf", line_number: large }
}
