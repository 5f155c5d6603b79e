# Notes

## Open questions
None.

## Rules that always hold
1. Every zone has the same settings afterward, and a setting that was unset is still unset.
2. A pinned line stays in its file as I wrote it, even if it's redundant.
3. A setting is left alone unless rearranging it takes strictly fewer lines.
4. No comment is lost, and a setting's comments go where the setting goes.
5. A run that is killed or fails halfway changes no zone's settings.
6. The lines that the report says were saved are the lines that were saved.
7. Nothing is written unless I ask for it, and every file was understood.
8. Who may read a new file depends on its pattern (see README.md), and never on the umask.
9. A run that can't create a file as README.md describes, or is killed while it does, changes no
   zone's settings.
10. Without `--unset`, no file gains a new unset line, even for a moment. An unset line is *new* if
    its file had no unset line for that key.
11. With `--unset`, a setting gains unset lines in a country only if it then has strictly fewer
    lines there than it would without the option.
12. A zone that left a setting unset never gets a value for it, even if the run is killed halfway.
13. No file is deleted without both `--prune` and `--write`.
14. The files that the report says were deleted are just the files that were deleted.
15. A refused run changes no file, and prints no report or diff.
16. A disk error or a full quota never leaves a file with another owner, group or mode.

## Other rules
- The files have the format that README.md gives. Only `key = value` and `unset key` lines count as
  lines. Comments and blank lines don't.
- Countries share nothing: there's no file above them.
- Without `--unset`, a setting gets the fewest lines that need no new unset line. With it, it gets
  the fewest of all. A country's file never gains an unset line.
- Only zones keep their effective settings. A city or a country with nothing below it counts as one.
- A folder with no settings file in it or beside it, such as `us/docs/`, isn't a city.
- Of the shortest layouts, the one with the fewest new unset lines wins, and then the one with the
  fewest new lines. After that, a parent's line is kept over its child's copy, and a new line goes
  no higher than it pays to.
- Keys and values are compared as written, apart from the spaces around them, so `3` isn't `3.0`.
  An empty value is a value, and doesn't unset anything.
- A key is ASCII letters, digits, `_`, `-` and `.`. One that has two lines in a file, of either
  kind, is refused.
- An unset line is the lower-case word `unset`, spaces or tabs, and one key, and may be indented. A
  comment beside it starts at any `#` after a space or a tab. `unset = yes` is a setting, and
  `unset`, `unset a b`, `unset a = 1` and `unset a#b` are refused.
- A comment beside a value starts at a `#` with a space on each side, outside quotes, or at `#@pin`.
  So `#ff0000` and `Gate #4` are values. Straight after the `=`, no space is needed before the `#`.
- Only `"` and `'` are quotes. If they don't pair up, so that the `#` may be inside them, all the
  rest of the line is the value, as in `'driver's gate # 4'` and `"a" # 5" wide`.
- An apostrophe after a letter, a digit or any character outside ASCII opens no quote. So
  `José's corner # why` has a comment, and so has `«'Gate # 4'»`.
- A pin is the word `@pin` or `@pinned`, in either case. One that would miss its line is refused: a
  comment that starts with it but isn't directly above a setting, or one after a `#` in a value, as
  in `fee = 1 #keep @pin` or `size = 5" # @pin`. A value that's wholly inside one pair of double
  quotes, with no others, is just a value: `sign = "#1 @pin"`.
- `@pin` outside a `#` comment is no pin, so `fee = 1 @pin` and `fee = 1 // @pin` may be moved.
- A comment above no setting is refused only if it starts with a pin. So `# legal: @pin` above a
  blank line is allowed, and pins nothing.
- A line's comments go to each line that takes over any of its zones, and repeats are kept once. The
  comment lines above a setting are one block, which stays whole, so blocks that only overlap may
  both be kept.
- A zone that has an unpinned copy of a line still counts as using that line. So if the line is
  deleted, its comments follow the zone.
- A pinned line's comments aren't copied, though others may arrive above it.
- For the limit on copying comments, a line that already has them all isn't given them. Of several
  lines that are over the limit, the first is named, by byte order of path and then by line.
- A line that no zone uses is deleted. Its comments stay, with a note that quotes the line. The
  note is also left if its value has a `#`, which may have been meant to start a comment.
- An unpinned unset line that isn't needed is deleted. If a zone that used it then has no line for
  that key in or above it, its comments stay, with a note that quotes the line. They also go to any
  lines that take over its other zones. A line with no comments leaves no note.
- Without `--unset`, the report's last line says how many more lines the option would save, if any.
  With it, the report lists any new unset lines, in byte order of path and then of key. A
  control character, a direction mark or a byte that isn't UTF-8 shows there as U+FFFD.
- A new line goes at the end of its file. A file that's emptied stays, unless `--prune` deletes it.
- `--prune` deletes a file just if it ends the run with nothing but blank lines or a byte-order
  mark, and has a settings file below it. It does so even if the file is read-only. Folders stay.
- `--prune` has no effect on where a line goes, or on the report's count of changed files. Its list
  ends the report, in byte order of path, and shows paths as the list of new unset lines does.
- The diff shows a deleted file among the changed ones, with `+++ /dev/null` and all of its old
  lines removed. One of zero bytes is left out.
- The diff quotes an unusual name as C does, with a byte that isn't UTF-8 in octal.
, once every line is saved. If one can't be, saving stops with exit code 3.
  A run that stops prints no report, so the blank files that it had already deleted aren't listed.
- A changed file keeps its byte-order mark, and its permissions apart from set-ID and sticky bits.
  It ends each line as its first ended.
- A new file has its pattern's ACL, and not its folder's default one. It gets no set-ID or sticky
  bit, and no other extended attribute.
- A pattern's group is taken to decide who may read if the pattern has an ACL, or lets just one of
  its group and everyone else read, as 640 and 604 do. Otherwise a new file that can't have that
  group still gets the whole mode. So with 664, the group that it was created in may write it.
- A disk error or a full quota while a new or changed file is given its owner, group or mode stops
  the saving with exit code 3, before that file is created or replaced.
- Hidden names, and files that don't end in `.conf`, are ignored. Symbolic links are refused, and so
  are `.conf` files below the zones' level.
- Beside FOLDER or its parent, a link with the name of its file counts as that file, wherever it
  leads, and a folder doesn't. The file is named by its full path. If hoist can't look there, it
  stops with exit code 2.
- If a file is found to have been edited since it was read, saving stops there. Editors take no
  lock, so an edit in the moment before the file is replaced or deleted can still be lost.
- An interrupted run may leave more lines than it found, until the next run. It may also leave an
  extra copy of a comment, which stays. Unset lines that it wrote aren't new to the next run, which
  doesn't list them.
