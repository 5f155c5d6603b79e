import ./helpers { files_of }

test "a country's or a city's file is needless if it's blank, whether it was found so or emptied" {
  parent = each("c.conf", "c/t.conf")
  blank = each("", "\n", " \t\r\n\r\n  ", "\u{feff}")
  (found, emptied) = (files_of([(parent, blank)]), files_of([(parent, "fee = 3\n")]))
  for (given, changed) in [(found, files_of([])), (emptied, found)] {
    var files = copy given
    files["c/t/a.conf"] = ""
    expect needless_files(files, changed) == found
  }
}

test "a file that has or gains a setting, an unset line or a comment isn't needless" {
  text = each("fee =", "\nunset fee\n", "# Ask legal first.\n", "\u{feff}\n  #")
  expect needless_files(files_of([("c.conf", text), ("c/t.conf", "")]), Map()).is_empty()

  blank = files_of([("c.conf", ""), ("c/t.conf", "")])
  expect needless_files(blank, files_of([("c.conf", text)])).is_empty()
}

test "a file with nothing below it isn't needless, whatever its neighbors are called" {
  names = ["c.conf", "c-d/t.conf", "cd/t.conf", "cd/tu/a.conf", "cd/t.conf/a.conf"]
  expect needless_files(Map.of(names, name => ("{name}", "")), Map()).is_empty()
}
