// The part of a country that matters to one setting, so that a rare key doesn't cost a walk of the
// whole country.
//
// Sibling places with no line in or below them all inherit the same value, or none. Passing on
// another could save a line for each of their other siblings, and one for each unset line in or
// below those. Once they outnumber all that by two, overrides for them would cost more than any
// change could save. So the rest of them can be left out, and the best layout is still the same.
import ./document { Setting }
import ./tree { PlaceId, Tree }

pub data Outline { id: PlaceId, children: List<Outline> }

// The children of one place that have a line in or below them, and how many of those lines unset.
data Branch { children: Set<PlaceId> = Set(), unset_lines: Int = 0 }

type Branches = Map<PlaceId, Branch>

// `lines` has the setting's line in each place that has one.
pub fn outline(tree: Tree, country: PlaceId, lines: Map<PlaceId, Setting>) -> Outline {
  var branches: Branches = Map()
  for id, line in lines {
    var child = id
    while tree.places[child].parent is some(parent) {
      edit branch = branches.get_or_insert(parent, Branch {})
      branch.children.add(child)
      if line.value is none { branch.unset_lines += 1 }
      child = parent
    }
  }

  outline_below(tree, country, branches)
}

fn outline_below(tree: Tree, id: PlaceId, branches: Branches) -> Outline {
  var children: List<PlaceId> = branches.get(id)?.children.keys() else []
  most_saved = children.size + (branches.get(id)?.unset_lines else 0)

  // The children that have lines may be among the first ones too.
  children.extend(tree.places[id].children.first_items(children.size + most_saved + 2))
  children.sort()
  children.dedup()
  Outline { id, children: children.map(child => outline_below(tree, child, branches)) }
}
