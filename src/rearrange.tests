fn place(value: Value?, take children: List<Layout> = []) -> Layout {
  Layout { line: value.map(own => Line { value: own }), children }
}

fn pinned(value: Value, take children: List<Layout> = []) -> Layout {
  Layout { line: Line { value, is_pinned: true }, children }
}

fn unset(take children: List<Layout> = []) -> Layout {
  Layout { line: Line { value: none }, children }
}

test "a common value is lifted, and the exception keeps its line" {
  expect rearranged(place(none, [place(1), place(1), place(2)]))
    == place(1, [place(none), place(none), place(2)])
}

test "a parent changes its value, and the zone that relied on it gets an override" {
  expect rearranged(place(2, [place(1), place(1), place(none)]))
    == place(1, [place(none), place(none), place(2)])
}

test "a value is lifted above an unset zone only if new unset lines are allowed" {
  city = place(none, [place(1), place(1), place(1), place(none)])
  expect rearranged(city) == city
  expect rearranged(city, true) == place(1, [place(none), place(none), place(none), unset()])
}

test "a new unset line has to save a line of its own" {
  city = place(2, [place(1), place(1), place(none, [unset(), unset()])])
  expect rearranged(city, true) == rearranged(city)
}

test "a new unset line goes no higher than it pays to" {
  (set, lifted) = (List.filled(4, place(1)), List.filled(4, place(none)))
  two_zones = List.filled(2, place(none))
  country = place(none, set + [place(none, [place(none)]), place(none, two_zones)])
  expect rearranged(country, true) == place(1, lifted + [place(none, [unset()]), unset(two_zones)])
}

test "a value is lifted above an unset line that's already there" {
  expect rearranged(place(none, [place(1), place(1), place(1), unset()]))
    == place(1, [place(none), place(none), place(none), unset()])
}

test "an unset line that isn't needed is deleted" {
  expect rearranged(unset([place(1), unset()])) == place(none, [place(1), place(none)])
}

test "a value goes down if that saves unset lines" {
  expect rearranged(place(1, [place(none), unset()])) == place(none, [place(1), place(none)])
}

test "pinned lines stay, even when they're redundant or unused" {
  expect rearranged(place(1, [pinned(1), place(1), place(none)]))
    == place(1, [pinned(1), place(none), place(none)])

  unused = pinned(2, [place(1), place(1)])
  expect rearranged(unused) == unused
}

test "a layout that can only be matched is left alone" {
  city = place(2, [place(1), place(none)])
  expect rearranged(city) == city
}

// The rest compares with a search of every possible layout of a small country.

const unset_digit = 4

type Digit = Int where 1 <= it <= unset_digit
type Cell = empty | stated(Digit) | pin(Digit)

// Each shape lists the parent of every place but the country, which is place 0.
const shapes: List<List<Int>> = [
  [0, 0, 1, 1, 2, 2],
  [0, 0, 1, 1, 1, 2],
  [0, 0, 0, 1, 1, 1],
  [0, 1, 1, 1, 1, 1],
  [0, 0, 0, 0, 1, 1],
]

fn build(parents: [Int], cells: [Cell], id: Int) -> Layout {
  var children = List<Layout>()
  for i, parent in parents {
    if parent == id { children.push(build(parents, cells, i + 1)) }
  }

  match cells[id] {
    :empty => place(none, children)
    :stated(digit) | :pin(digit) => {
      value: Value? = if digit == unset_digit { none } else { digit }
      Layout { line: Line { value, is_pinned: cells[id] is :pin(_) }, children }
    }
  }
}

// `values` has what each place states, or 0 if it has no line.
fn zone_value(parents: [Int], values: [Int], zone: Int) -> Int {
  var at = zone
  while at > 0 and values[at] == 0 { at = parents[at - 1] }
  if values[at] == 0 { unset_digit } else { values[at] }
}

// Tries every digit in every place, and drops a layout as soon as it breaks a pin or a zone.
fn fair_layouts(parents: [Int], cells: [Cell], given: [Int]) -> List<List<Int>> {
  var layouts: List<List<Int>> = [[]]
  for id, cell in cells {
    var longer = List<List<Int>>()
    for start in layouts {
      for digit in 0..=unset_digit {
        if cell is :pin(_) and digit != given[id] { continue }
        values = start + [digit]
        if parents.has(id) or zone_value(parents, values, id) == zone_value(parents, given, id) {
          longer.push(values)
        }
      }
    }

    layouts = longer
  }

  layouts
}

// The lines, the new unset lines and the new lines of each layout that will do.
fn search(parents: [Int], cells: [Cell]) -> List<(Int, Int, Int)> {
  given: List<Int> = cells.map(cell => match cell {
    :empty => 0
    :stated(n) | :pin(n) => Int(n)
  })

  fair_layouts(parents, cells, given).map(values => {
    var lines = 0, new_unsets = 0, new_lines = 0
    for i, value in values {
      if value != 0 { lines += 1 }
      if value == unset_digit and value != given[i] { new_unsets += 1 }
      if value != 0 and value != given[i] { new_lines += 1 }
    }

    (lines, new_unsets, new_lines)
  })
}

fn lines_added(was: Layout, now: Layout) -> List<Line> {
  var added = List<Line>()
  if now.line is some(line) and now.line != was.line { added.push(line) }
  for i, child in was.children { added += lines_added(child, now.children[i]) }
  added
}

fn counts(was: Layout, now: Layout) -> (Int, Int, Int) {
  added = lines_added(was, now)
  (now.line_count(), added.count(line => line.value is none), added.size)
}

fn expect_best(parents: [Int], cells: [Cell]) {
  was = build(parents, cells, 0)
  found = search(parents, cells)
  usual = rearranged(was)
  expect counts(was, usual) == found.filter(((_, new_unsets, _)) => new_unsets == 0).min()
  expect counts(was, rearranged(was, true)) == found.min()
  expect counts(was, shorter_with_unsets(was, usual) else usual) == found.min()
}

test "no layout has fewer lines, or as few with a smaller change" (cells: [Cell; 7]) {
  for parents in shapes { expect_best(parents, cells) }
}

test "every small country that has two kinds of line and no pins gets its best layout" {
  set_time_limit(120s)
  kinds: List<Cell> = [:empty, :stated(1), :stated(each(2, unset_digit))]
  for code in 0..3.pow(7) {
    cells = List.filled_by(7, i => kinds[code / 3.pow(i) % 3])
    for parents in shapes { expect_best(parents, cells) }
  }
}
