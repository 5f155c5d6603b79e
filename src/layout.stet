// Where one setting is stated, in a place and in the places below it.

// Stands for a value's text. Two lines have the same number exactly if their values are equal.
pub type Value = Int

// An unset line has no value.
pub data Line { value: Value?, is_pinned: Bool = false }

// A layout with no children is a zone.
pub data Layout { line: Line?, children: List<Layout> = [] }

// The value in effect at a place that has this line, or none if the setting is unset there.
pub fn effective(line: Line?, inherited: Value?) -> Value? {
  if line is some(own) { own.value } else { inherited }
}

pub spec fn lines_in(layout: Layout) -> Int {
  (if layout.line is none { 0 } else { 1 }) + layout.children.sum(child => lines_in(child))
}

pub fn Layout.line_count(self) -> Int {
  claim result == lines_in(self)

  var count = if @line is none { 0 } else { 1 }
  for child in @children { count += child.line_count() }
  count
}

// Whether every zone has one of the layout's own lines in or above it.
pub spec fn covers_every_zone(layout: Layout) -> Bool {
  if layout.line is not none { return true }
  not layout.children.is_empty() and every child in layout.children { covers_every_zone(child) }
}

// Whether the value in effect here reaches a zone, with no lower line in its way.
pub fn Layout.reaches_zone(self) -> Bool {
  claim result == (@children.is_empty() or any child in @children { not covers_every_zone(child) })

  for child in @children {
    if child.line is none and child.reaches_zone() { return true }
  }

  @children.is_empty()
}

pub fn Layout.is_pinned(self) -> Bool { @line is some(line) and line.is_pinned }

// With none, this asks whether the place has an unset line.
pub fn Layout.states(self, value: Value?) -> Bool { @line is some(line) and line.value == value }

test "a place's value reaches a zone that has no line of either kind" {
  zones: List<Layout> = [Layout { line: Line { value: 1 } }, Layout { line: none }]
  city = Layout { line: none, children: zones }
  expect city.line_count() == 1
  expect city.reaches_zone()
  expect Layout { line: Line { value: 2 }, children: [city] }.reaches_zone()

  covered = Layout { line: Line { value: each(none, 2) }, children: zones }
  expect not Layout { line: none, children: [covered] }.reaches_zone()
}
