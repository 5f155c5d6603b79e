// Where one setting is stated, in a place and in the places below it.

// Stands for a value's text. Two lines have the same number exactly if their values are equal.
pub type Value = Int

pub data Line { value: Value, is_pinned: Bool = false }

// A layout with no children is a zone.
pub data Layout { line: Line?, children: List<Layout> = [] }

// The value in effect at a place that has this line, or none if the setting is unset there.
pub fn effective(line: Line?, inherited: Value?) -> Value? {
  if line is some(own) { own.value } else { inherited }
}

pub spec fn lines_in(layout: Layout) -> Int {
  (if layout.line is none { 0 } else { 1 }) + layout.children.sum(child => lines_in(child))
}

pub fn Layout.line_count(self) -> Int {
  claim result == lines_in(self)

  var count = if @line is none { 0 } else { 1 }
  for child in @children { count += child.line_count() }
  count
}

// Whether every zone gets a value from the layout's own lines.
pub spec fn sets_every_zone(layout: Layout) -> Bool {
  if layout.line is not none { return true }
  not layout.children.is_empty() and every child in layout.children { sets_every_zone(child) }
}

pub fn Layout.has_unset_zone(self, inherited: Value?) -> Bool {
  claim result == (inherited is none and not sets_every_zone(self))

  if effective(@line, inherited) is not none { return false }
  for child in @children {
    if child.has_unset_zone(none) { return true }
  }

  @children.is_empty()
}

pub fn Layout.is_pinned(self) -> Bool { @line is some(line) and line.is_pinned }

test "a zone is unset if no line above it gives a value" {
  zones: List<Layout> = [Layout { line: Line { value: 1 } }, Layout { line: none }]
  city = Layout { line: none, children: zones }
  expect city.line_count() == 1
  expect city.has_unset_zone(none)
  expect not city.has_unset_zone(2)
  expect not Layout { line: Line { value: 2 }, children: zones }.has_unset_zone(none)
}
