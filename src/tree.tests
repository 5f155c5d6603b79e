import ./helpers { files_of }

fn outline(tree: Tree, ids: [PlaceId]) -> Text {
  ids
    .map(id => {
      place = tree.places[id]
      "{place.level} {place.file} {place.document.items.size} ({outline(tree, place.children)})"
    })
    .join(" ")
}

test "file names give the tree, even where a parent has no file" {
  files = files_of([("us/nyc/jfk.conf", "a = 1"), ("us.conf", "a = 1\nb = 2"), ("fr.conf", "")])
  tree = parse(files)
  expect outline(tree, tree.countries)
    == "country us.conf 2 (city us/nyc.conf 0 (zone us/nyc/jfk.conf 1 ())) country fr.conf 0 ()"
}

test "a bad file is named" {
  deep = files_of([("a/b/c/d.conf", "")])
  expect parse(deep) fails BadFile.too_deep("a/b/c/d.conf")
  broken = files_of([("a/b.conf", "\noops")])
  expect parse(broken) fails BadFile.syntax("a/b.conf", 2, :no_equals)
}

test "the first file below a place goes by the bytes of the whole path" {
  not_utf8 = "us/{system.decode_file_name([0x80])}.conf"
  (first, second) = each(
    ("us/nyc.conf", "us/nyc/jfk.conf"),
    ("us/nyc-east/isp.conf", "us/nyc.conf"),
    (not_utf8[..], "us/é.conf"),
  )

  files = files_of([("us-vi/stt.conf", ""), (second, ""), (first, "")])
  expect first_files_below(files)["us.conf"] == first
}
