// Refuses a run that would multiply a long block of comments.
import ./document { Setting }
import ./edits { with_comments_of }
import ./handover { Handover, Lines }
import ./tree { PlaceId, Tree, byte_order }

// A line that has more than `max_comment_lines` above it may give its comments to at most
// `max_comment_copies` other lines.
const max_comment_lines = 20
const max_comment_copies = 20

pub data TooManyComments { file: Text, line_number: Int }

pub fn TooManyComments.message(self) -> Text {
  "{@file}:{@line_number}: this setting has more than {max_comment_lines} comment lines, "
    + "which would go to more than {max_comment_copies} other lines: "
    + "shorten the comments, or put a blank line below them"
}

// The lines that are over the limit. All of them are gathered, so that the first can be named.
pub type Overruns { keys_by_place: Map<PlaceId, Set<Text>> }

pub fn Overruns.new() -> Overruns { Overruns { keys_by_place: Map() } }

pub fn Overruns.is_empty(self) -> Bool { @keys_by_place.is_empty() }

// Adds each of a setting's old lines whose comments `handover` would give to too many others.
pub fn Overruns.gather(edit self, key: Str, lines: Lines, handover: Handover) {
  for source, heirs in heirs_of_long_comments(lines, handover) {
    if too_many_gain(lines[source], heirs, lines, handover) {
      @keys_by_place.get_or_insert(source, Set()).add(key)
    }
  }
}

// If there are any, this fails with the first, by byte order of path and then by line.
pub fn Overruns.refuse_any(self, tree: Tree) {
  first = @keys_by_place.keys().min_by(id => byte_order(tree.places[id].file)) else return
  place = tree.places[first]
  line_number =
    place.document.first_line_of(@keys_by_place[first]) else panic("these keys came from this file")
  fail TooManyComments { file: place.file, line_number }
}

// For each unpinned line that has too many comments to copy freely, the others that take over from
// it.
fn heirs_of_long_comments(lines: Lines, handover: Handover) -> Map<PlaceId, List<PlaceId>> {
  var heirs = Map<PlaceId, List<PlaceId>>()
  for id, setting in lines {
    if setting.comments.size > max_comment_lines and not setting.is_pinned { heirs[id] = [] }
  }

  for heir, sources in handover.sources {
    for source in sources {
      if source != heir and edit heirs.get(source) is some(found) { found.push(heir) }
    }
  }

  heirs
}

// A line that stays gains nothing if it has the comments already.
fn too_many_gain(source: Setting, heirs: [PlaceId], lines: Lines, handover: Handover) -> Bool {
  if heirs.size <= max_comment_copies { return false }

  donors = [source]
  var copies = 0
  for id in heirs {
    if not handover.kept.has(id) or with_comments_of(lines[id], donors) != lines[id] { copies += 1 }
    if copies > max_comment_copies { return true }
  }

  false
}
