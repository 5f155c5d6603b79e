// Puts the writes in an order that's safe to stop at any point, so no journal is needed.
//
// Lines are first added, from the zones upward, and only then removed, from the countries
// downward. So an override or an unset line is in place before the value above it changes, and a
// line goes only once the one that replaces it is in effect.
import ./edits { Edits }
import ./hoist { Tally }
import ./tree { Level, Tree }

// The writes of one wave are all at one level, and may reach the disk in any order.
pub type Wave = List<Write>

// `replaces` is what the file holds just before, or none if it's new.
pub data Write { file: Text, replaces: Text?, text: Text }

// The writes, the lines that they save, and how many more lines new unset lines would save.
pub data Plan { waves: List<Wave>, tallies: Map<Text, Tally>, missed_lines: Int }

type Phase = add | finish

// A country has nothing above it to wait for, so it's finished in one write.
const order: List<(Phase, Level)> = [
  (:add, :zone),
  (:add, :city),
  (:finish, :country),
  (:finish, :city),
  (:finish, :zone),
]

// The parsed tree is large, so it's dropped here and not kept through the audit.
pub fn for_files(files: tree.Files, may_unset: Bool = false) -> Plan {
  parsed = tree.parse(files)
  hoisting = hoist.hoist(parsed, may_unset)
  Plan {
    waves: waves(files, parsed, hoisting.edits),
    tallies: hoisting.tallies,
    missed_lines: hoisting.missed_lines,
  }
}

fn waves(files: tree.Files, parsed: Tree, all_edits: [Edits]) -> List<Wave> {
  var current = copy files, planned = List<Wave>()
  for (phase, level) in order {
    var wave: Wave = []
    for id, place in parsed.places {
      if place.level != level { continue }
      var due = copy all_edits[id]
      if phase is :add { due.removed.clear() }
      if due.is_empty() { continue }

      text = due.apply(place.document)
      replaces = current.put(place.file, text)
      if replaces != text { wave.push(Write { file: place.file, replaces, text }) }
    }

    if not wave.is_empty() { planned.push(wave) }
  }

  planned
}

pub fn apply(wave: [Write], edit files: tree.Files) {
  for write in wave { files[write.file] = write.text }
}
