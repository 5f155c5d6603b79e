# Notes

## Rules that always hold
1. Every zone keeps its settings, and one that left a setting unset never gets a value for it. That
   holds even if the run is killed, fails halfway or can't create a file.
2. A pinned line stays in its file as it was written, even if it's redundant.
3. A setting is left alone unless rearranging it takes strictly fewer lines.
4. No comment is lost, and a setting's comments go where the setting goes.
5. The report is true: the lines that it says were saved, and the files that it says were deleted,
   are just those that were.
6. Nothing is written without `--write`, or unless every file was understood, and no file is deleted
   without `--prune` too. A refused run changes no file, and prints no report or diff.
7. Without `--unset`, no file gains a new unset line, even for a moment. With it, a setting gains
   them in a country only if it then has strictly fewer lines there than it would without the
   option. An unset line is *new* if its file had no unset line for that key.
8. Who may read a new file depends on its pattern (see README.md), and never on the umask. A disk
   error or a full quota never leaves any file with another owner, group or mode.

## Other rules
These are the rules that neither SPEC.md nor README.md gives.

### The tree
- Hidden names, and files that don't end in `.conf`, are ignored. Symbolic links are refused, and so
  are `.conf` files below the zones' level.
- A folder with no settings file in it or beside it, such as `us/docs/`, isn't a city.
- Beside FOLDER or its parent, a link with the name of its file counts as that file, wherever it
  leads, and a folder doesn't. The file is named by its full path. If hoist can't look there, it
  stops with exit code 2.

### Reading a file
- A key is ASCII letters, digits, `_`, `-` and `.`. One that has two lines in a file, of either
  kind, is refused.
- Keys and values are compared as written, apart from the spaces around them, so `3` isn't `3.0`.
- An unset line is the lower-case word `unset`, spaces or tabs, and one key, and may be indented. A
  comment beside it starts at any `#` after a space or a tab. `unset = yes` is a setting, and
  `unset`, `unset a b`, `unset a = 1` and `unset a#b` are refused.
- A comment beside a value starts at a `#` with a space on each side, outside quotes, or at `#@pin`.
  So `#ff0000` and `Gate #4` are values. Straight after the `=`, no space is needed before the `#`.
- Only `"` and `'` are quotes. If they don't pair up, so that the `#` may be inside them, all the
  rest of the line is the value, as in `'driver's gate # 4'` and `"a" # 5" wide`.
- An apostrophe after a letter, a digit or any character outside ASCII opens no quote. So
  `José's corner # why` has a comment, and so has `«'Gate # 4'»`.
- A pin is the word `@pin` or `@pinned`, in either case, in a `#` comment. So `fee = 1 @pin` and
  `fee = 1 // @pin` aren't pinned.
- A pin after a `#` in a value is refused, as in `fee = 1 #keep @pin` or `size = 5" # @pin`, unless
  the value is wholly inside one pair of double quotes, with no others. A comment above no setting
  is refused just if it starts with a pin, so `# legal: @pin` is allowed there, and pins nothing.

### Where a line goes
- Only zones keep their effective settings. Countries share nothing: there's no file above them.
- Only `key = value` and `unset key` lines count as lines. Comments and blank lines don't.
- Of the shortest layouts that rule 7 allows, the one with the fewest new unset lines wins, and then
  the one with the fewest new lines. After that, a parent's line is kept over its child's copy, and
  a new line goes no higher than it pays to.
- A new line goes at the end of its file.

### Where a comment goes
- A line's comments go to each line that takes over any of its zones, and repeats are kept once. The
  comment lines above a setting are one block, which stays whole, so blocks that only overlap may
  both be kept.
- A zone that has an unpinned copy of a line still counts as using that line. So if the line is
  deleted, its comments follow the zone.
- A pinned line's comments aren't copied, though others may arrive above it.
- For the limit on copying comments, a line that already has them all isn't given them. Of several
  lines that are over the limit, the first is named, by byte order of path and then by line.
- A line that no zone uses is deleted. Its comments stay, with a note that quotes the line. The
  note is also left if its value has a `#`, which may have been meant to start a comment.
- If an unset line is deleted, and a zone that used it then has no line for that key in or above it,
  its comments stay, with a note that quotes the line. They also go to any lines that take over its
  other zones. A line with no comments leaves no note.

### The report and the diff
- New unset lines are listed in byte order of path and then of key, and deleted files in byte order
  of path. In both lists, a control character, a direction mark or a byte that isn't UTF-8 shows as
  U+FFFD.
- A deleted file only counts among the changed files if the run emptied it.
- The diff shows a deleted file among the changed ones, with all of its old lines removed.
- The diff quotes an unusual name as C does, with a byte that isn't UTF-8 in octal.

### Saving and deleting
- A changed file keeps its byte-order mark, and ends each line as its first ended.
- A new file has its pattern's ACL, and not its folder's default one. It gets no set-ID or sticky
  bit, and no other extended attribute.
- A pattern's group is taken to decide who may read if the pattern has an ACL, or lets just one of
  its group and everyone else read, as 640 and 604 do. Otherwise a new file that can't have that
  group still gets the whole mode. So with 664, the group that it was created in may write it.
- A disk error or a full quota while a new or changed file is given its owner, group or mode stops
  the saving with exit code 3, before that file is created or replaced.
- For `--prune`, a file is blank if it has nothing but blank lines or a byte-order mark. It's
  deleted even if it's read-only.
- Files are deleted last, once every line is saved.
- Editors take no lock, so an edit in the moment before its file is replaced or deleted can be lost.
- An interrupted run may leave more lines than it found, until the next run. It may also leave an
  extra copy of a comment, which stays. Unset lines that it wrote aren't new to the next run, which
  doesn't list them.
