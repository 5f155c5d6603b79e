# Reviews

## 2027-01-08, of 8a64236

### Bugs, worst first
Neither happens in a run on the top of a tree whose names are UTF-8.

**1. A run on one country's folder gives an unset zone a value, with no warning.**

    rides/us.conf            toll = 9
    rides/us/nyc/jfk.conf    fee = 5
    rides/us/nyc/lga.conf    fee = 4
    rides/us/nyc/soho.conf   fee = 3
    rides/us/nyc/pier.conf   unset toll

- Input: those files, and `hoist rides/us --write`.
- Right: pier still has no `toll`, whether or not the run is refused (SPEC.md, and rules 1 and 12 in
  NOTES.md). `hoist rides` finds nothing to save. `--help` does say that FOLDER holds the countries,
  so the user slipped. But it's an easy slip, since countries share nothing, and no page warns of it.
- Seen: `Saved 1 of 4 setting lines, changing 1 file.` and exit code 0. pier.conf is empty, so pier
  now has `toll = 9`, and nothing in the tree shows that it was ever unset.

**2. `--diff` names a file that doesn't exist, if the real name isn't UTF-8.** This one is minor.

    mkdir -p rides/br; echo 'unit = km' > rides/br.conf
    printf 'unit = km\nfee = 1\n' > "rides/br/$(printf 's\343o').conf"    # são, in Latin-1

- Input: those files, and `hoist rides --diff`.
- Right: the headers name that file, with the byte E3, so that the diff applies as it does for other
  odd names. NOTES.md allows for such names, and `--write` changes the right file.
- Seen: the headers have the bytes F4 8F BB A3 in place of E3. `patch -p1` says "can't find file to
  patch", and `git apply` says "No such file or directory".

### For the owner to decide
Each of these was seen, and follows README.md or NOTES.md.
- **Should a blank file be a new file's pattern?** Take a blank us/la.conf, and us/la/lax.conf and
  us/nyc/jfk.conf that each say `token = s3`. The new us.conf follows us/la.conf, even as `--prune`
  deletes it. If that was 644 and the zones 600, anyone can read the token. If it was root's and 600,
  the service can't read it, and both zones lose the setting. The exit code is 0.
- **Should a line move into a file that fewer people can read?** Two zones' lines moved into an
  existing us/nyc.conf that was root's and 600, so a service that isn't root loses them. README.md
  only warns of a file that more people can read.
- **Should a run that stops list what it has deleted?** With three blank files, of which the second
  can't be deleted, the first is gone and is never named. Rule 14 could be read to ask for that.
- **Should hoist's own note keep a file from `--prune`?** A city's file with only `color = #ff0000`,
  which no zone uses, ends as `# Removed, as no zone used it: color = #ff0000`. It stays, though
  nobody wrote a comment in it. The ticket would have it deleted, like the two kinds in NOTES.md's
  open questions, and the report doesn't say that any of them were kept.
- **Should `fee = 5 # keep@pin` be refused?** It's taken for an address, so the line was deleted.

### What else was tried, and was right
- About 25,000 random trees, with odd values, pins, comments, unset lines, CRLF and byte-order marks,
  with and without `--unset` and `--prune`. A separate model checked the zones, pins, comments, fewest
  lines, totals, hint and both lists. The diff, applied by `patch`, gave what `--write` did, and a
  second run changed nothing. 168,000 small trees of junk text gave no panic and no exit code 4.
- 5,452 runs that were killed or given a disk error at a write, sync, rename or deletion, and then
  run again. Four runs at once. A limit of 256 open files.
- Links, hard links, named pipes, ACLs, odd and 255-byte names, files cut short, a full standard
  output, and the report sent into the tree.
- An edit to a blank file during `--prune --write` stops the run. One in the moment before the file
  is deleted is lost, as NOTES.md says.
- Seven shapes of 50,000 files, with unique comments, unique values or rare keys. A report took at
  most 5 seconds, and a rewrite at most 23, with four running at once.

Power cuts, and runs by someone who isn't root, weren't tried.
