// The countries, cities and zones that a folder's files describe.
import system
import ./document { Document, Mistake }

pub const extension = ".conf"

// Each file's text, by its name in the folder, such as us/nyc/jfk.conf.
pub type Files = Map<Text, Text>

// The key that sorts paths by the bytes that they have on the disk. Sorting their text differs for
// a name that isn't UTF-8, since each stray byte is held as a character near the end of Unicode.
pub fn byte_order(path: Str) -> List<u8> { system.raw_name_bytes(path) }

pub type Level = country | city | zone

// A position in `Tree.places`.
pub type PlaceId = Size

// A country or a city that has no file yet has an empty document.
pub data Place {
  file: Text,
  level: Level,
  document: Document = Document {},
  parent: PlaceId? = none,
  children: List<PlaceId> = [],
}

pub data Tree { places: List<Place> = [], countries: List<PlaceId> = [] }

pub type BadFile = too_deep(file: Text) | syntax(file: Text, line_number: Int, mistake: Mistake)

pub fn BadFile.message(self) -> Text {
  match self {
    :too_deep(file) => "{file}: this is deeper than COUNTRY/CITY/ZONE{extension}"
    :syntax(file, line_number, mistake) => "{file}:{line_number}: {mistake.message}"
  }
}

pub fn parse(files: Files) -> Tree {
  // No file that wasn't understood is passed over.
  claim if succeeds {
    document.parse.calls.size == files.size and document.parse never failed
  }

  var tree = Tree {}, ids = Map<Text, PlaceId>()
  for file, text in files {
    if file.count("/") >= Level.all.size { fail BadFile.too_deep(file) }
    id = tree.find_or_add(file.trim_suffix(extension), edit ids)
    tree.places[id].document = document.parse(text) catch e {
      fail BadFile.syntax(file, e.line_number, e.mistake)
    }
  }

  tree
}

// Takes a name such as us/nyc, and also adds the places above it.
fn Tree.find_or_add(edit self, name: Str, edit ids: Map<Text, PlaceId>) -> PlaceId {
  if ids.get(name) is some(known) { return known }

  id = @places.size
  ids[name] = id
  @places.push(Place { file: name + extension, level: Level.all[name.count("/")] })
  if name.find_last('/') is some(slash) {
    parent = @find_or_add(name[..slash], edit ids)
    @places[id].parent = parent
    @places[parent].children.push(id)
  } else {
    @countries.push(id)
  }

  id
}

// As us/nyc/jfk.conf is below us.conf and us/nyc.conf.
pub spec fn is_below(file: Str, parent: Str) -> Bool {
  any slash in 0..file.size {
    file[slash] == '/' and parent.bytes == file.bytes[..slash] + extension.bytes
  }
}

// For each country's or city's file, even a missing one, the first file below it in byte order.
pub fn first_files_below(files: Files) -> Map<Text, Text> {
  claim every parent, file in result { files.has(file) and is_below(file, parent) }

  var first = Map<Text, Text>()
  for file in files.keys().sorted_by(name => byte_order(name)) {
    var place: Str = file
    while place.find_last('/') is some(slash) {
      invariant file.starts_with(place)

      place = place[..slash]
      _ = first.get_or_insert(place + extension, file)
    }
  }

  first
}
