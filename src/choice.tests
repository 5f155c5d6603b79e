fn city(own: Value?, zones: [Value]) -> Layout {
  Layout {
    line: own.map(value => Line { value }),
    children: zones.map(value => Layout { line: Line { value } }),
  }
}

test "a city states its zones' commonest value" {
  expect best_line(city(none, [1, 2, 2]), none, none, false) == Line { value: 2 }
}

test "a city states nothing if that saves nothing" {
  expect best_line(city(none, [1, 2, 3]), none, none, false) is none
  expect best_line(city(none, [1, 2, 2]), none, 1, false) is none
}

test "a tie goes to the line that's already there" {
  expect best_line(city(2, [1, 1, 2, 2]), none, none, false) == Line { value: 2 }
}

test "a country counts the cities that it spares a line, and not their zones" {
  cities: List<Layout> = [city(none, [1, 1, 1, 1, 1]), city(none, [2, 2]), city(none, [2, 2])]
  expect best_line(Layout { line: none, children: cities }, none, none, false) == Line { value: 2 }
}

test "a value that only one city uses isn't lifted to the country" {
  expect best_line(Layout { line: none, children: [city(none, [1, 1])] }, none, none, false) is none
}

test "a city keeps a line that its only zone repeats" {
  expect best_line(city(1, [1]), none, none, false) == Line { value: 1 }
}
