fn place(value: Value?, take children: List<Layout> = []) -> Layout {
  Layout { line: value.map(own => Line { value: own }), children }
}

fn pinned(value: Value, take children: List<Layout> = []) -> Layout {
  Layout { line: Line { value, is_pinned: true }, children }
}

test "a common value is lifted, and the exception keeps its line" {
  expect rearranged(place(none, [place(1), place(1), place(2)]))
    == place(1, [place(none), place(none), place(2)])
}

test "a parent changes its value, and the zone that relied on it gets an override" {
  expect rearranged(place(2, [place(1), place(1), place(none)]))
    == place(1, [place(none), place(none), place(2)])
}

test "nothing is lifted above an unset zone" {
  city = place(none, [place(1), place(1), place(1), place(none)])
  expect rearranged(city) == city
}

test "pinned lines stay, even when they're redundant or unused" {
  expect rearranged(place(1, [pinned(1), place(1), place(none)]))
    == place(1, [pinned(1), place(none), place(none)])

  unused = pinned(2, [place(1), place(1)])
  expect rearranged(unused) == unused
}

test "a layout that can only be matched is left alone" {
  city = place(2, [place(1), place(none)])
  expect rearranged(city) == city
}

// The rest compares with a search of every possible layout of a small country.

type Digit = Int where 1 <= it <= 3
type Cell = empty | stated(Digit) | pin(Digit)

// Each shape lists the parent of every place but the country, which is place 0.
const shapes: List<List<Int>> = [
  [0, 0, 1, 1, 2, 2],
  [0, 0, 1, 1, 1, 2],
  [0, 0, 0, 1, 1, 1],
  [0, 1, 1, 1, 1, 1],
]

fn build(parents: [Int], cells: [Cell], id: Int) -> Layout {
  var children = List<Layout>()
  for i, parent in parents {
    if parent == id { children.push(build(parents, cells, i + 1)) }
  }

  match cells[id] {
    :empty => place(none, children)
    :stated(value) => place(value, children)
    :pin(value) => pinned(value, children)
  }
}

// `values` has what each place states. Both there and in the result, 0 is no value.
fn zone_values(parents: [Int], values: [Int]) -> List<Int> {
  var found = List<Int>()
  for zone in 0..values.size {
    if parents.has(zone) { continue }
    var at = zone
    while at > 0 and values[at] == 0 { at = parents[at - 1] }
    found.push(values[at])
  }

  found
}

// The fewest lines that will do, and the fewest of those that are new.
fn search(parents: [Int], cells: [Cell]) -> (Int, Int) {
  given: List<Int> = cells.map(cell => match cell {
    :empty => 0
    :stated(n) | :pin(n) => Int(n)
  })

  wanted = zone_values(parents, given)
  var best = (given.count(value => value != 0), 0)
  for code in 0..(1 << (2 * cells.size)) {
    values = List.filled_by(cells.size, i => (code >> (2 * i)) & 3)
    var lines = 0, new_lines = 0, has_pins = true
    for i, value in values {
      if value != 0 { lines += 1 }
      if value != 0 and value != given[i] { new_lines += 1 }
      if cells[i] is :pin(_) and value != given[i] { has_pins = false }
    }

    if has_pins and (lines, new_lines) < best and zone_values(parents, values) == wanted {
      best = (lines, new_lines)
    }
  }

  best
}

fn count_new_lines(was: Layout, now: Layout) -> Int {
  var count = if now.line is not none and now.line != was.line { 1 } else { 0 }
  for i, child in was.children { count += count_new_lines(child, now.children[i]) }
  count
}

fn expect_best(parents: [Int], cells: [Cell]) {
  was = build(parents, cells, 0)
  now = rearranged(was)
  expect (now.line_count(), count_new_lines(was, now)) == search(parents, cells)
}

test "no layout has fewer lines, or as few with a smaller change" (cells: [Cell; 7]) {
  for parents in shapes { expect_best(parents, cells) }
}

test "the same holds for every small country that has two values and no pins" {
  set_time_limit(120s)
  kinds: List<Cell> = [:empty, :stated(1), :stated(2)]
  for code in 0..3.pow(7) {
    cells = List.filled_by(7, i => kinds[code / 3.pow(i) % 3])
    for parents in shapes { expect_best(parents, cells) }
  }
}
