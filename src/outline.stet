// The part of a country that matters to one setting, so that a rare key doesn't cost a walk of the
// whole country.
//
// Sibling places with no line in or below them all inherit the same value, or none. Once they
// outnumber their other siblings by two, overrides for them would cost more than any change could
// save. So the rest of them can be left out, and the best layout is still the same.
import ./tree { PlaceId, Tree }

pub data Outline { id: PlaceId, children: List<Outline> }

// For each place, the children that have a line in or below them.
type Branches = Map<PlaceId, Set<PlaceId>>

// `stating` has the places whose files state the setting.
pub fn outline(tree: Tree, country: PlaceId, stating: [PlaceId]) -> Outline {
  var branches: Branches = Map()
  for id in stating {
    var child = id
    while tree.places[child].parent is some(parent) {
      branches.get_or_insert(parent, Set()).add(child)
      child = parent
    }
  }

  outline_below(tree, country, branches)
}

fn outline_below(tree: Tree, id: PlaceId, branches: Branches) -> Outline {
  var children: List<PlaceId> = branches.get(id)?.keys() else []

  // Of the first 2n + 2 children, at most n have lines.
  children.extend(tree.places[id].children.first_items(2 * children.size + 2))
  children.sort()
  children.dedup()
  Outline { id, children: children.map(child => outline_below(tree, child, branches)) }
}
