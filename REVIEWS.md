# Reviews

## 2027-01-08, of 8a64236

### Bugs, worst first
Neither happens in a run on the top of a tree whose names are UTF-8.

**1. A run on one country's folder gives an unset zone a value, with no warning.**

    rides/us.conf            toll = 9
    rides/us/nyc/jfk.conf    fee = 5
    rides/us/nyc/lga.conf    fee = 4
    rides/us/nyc/soho.conf   fee = 3
    rides/us/nyc/pier.conf   unset toll

- Input: those files, and `hoist rides/us --write`.
- Right: pier still has no `toll`, whether or not the run is refused (SPEC.md, and rules 1 and 12 in
  NOTES.md). `hoist rides` finds nothing to save. `--help` does say that FOLDER holds the countries,
  so the user slipped. But it's an easy slip, since countries share nothing, and no page warns of it.
- Seen: `Saved 1 of 4 setting lines, changing 1 file.` and exit code 0. pier.conf is empty, so pier
  now has `toll = 9`, and nothing in the tree shows that it was ever unset.

**2. `--diff` names a file that doesn't exist, if the real name isn't UTF-8.** This one is minor.

    mkdir -p rides/br; echo 'unit = km' > rides/br.conf
    printf 'unit = km\nfee = 1\n' > "rides/br/$(printf 's\343o').conf"    # são, in Latin-1

- Input: those files, and `hoist rides --diff`.
- Right: the headers name that file, with the byte E3, so that the diff applies as it does for other
  odd names. NOTES.md allows for such names, and `--write` changes the right file.
- Seen: the headers have the bytes F4 8F BB A3 in place of E3. `patch -p1` says "can't find file to
  patch", and `git apply` says "No such file or directory".

### For the owner to decide
Each of these was seen, and follows README.md or NOTES.md.
- **Should a blank file be a new file's pattern?** Take a blank us/la.conf, and us/la/lax.conf and
  us/nyc/jfk.conf that each say `token = s3`. The new us.conf follows us/la.conf, even as `--prune`
  deletes it. If that was 644 and the zones 600, anyone can read the token. If it was root's and 600,
  the service can't read it, and both zones lose the setting. The exit code is 0.
- **Should a line move into a file that fewer people can read?** Two zones' lines moved into an
  existing us/nyc.conf that was root's and 600, so a service that isn't root loses them. README.md
  only warns of a file that more people can read.
- **Should a run that stops list what it has deleted?** With three blank files, of which the second
  can't be deleted, the first is gone and is never named. Rule 14 could be read to ask for that.
- **Should hoist's own note keep a file from `--prune`?** A city's file with only `color = #ff0000`,
  which no zone uses, ends as `# Removed, as no zone used it: color = #ff0000`. It stays, though
  nobody wrote a comment in it. The ticket would have it deleted, like the two kinds in NOTES.md's
  open questions, and the report doesn't say that any of them were kept.
- **Should `fee = 5 # keep@pin` be refused?** It's taken for an address, so the line was deleted.

### What else was tried, and was right
- About 25,000 random trees, with odd values, pins, comments, unset lines, CRLF and byte-order marks,
  with and without `--unset` and `--prune`. A separate model checked the zones, pins, comments, fewest
  lines, totals, hint and both lists. The diff, applied by `patch`, gave what `--write` did, and a
  second run changed nothing. 168,000 small trees of junk text gave no panic and no exit code 4.
- 5,452 runs that were killed or given a disk error at a write, sync, rename or deletion, and then
  run again. Four runs at once. A limit of 256 open files.
- Links, hard links, named pipes, ACLs, odd and 255-byte names, files cut short, a full standard
  output, and the report sent into the tree.
- An edit to a blank file during `--prune --write` stops the run. One in the moment before the file
  is deleted is lost, as NOTES.md says.
- Seven shapes of 50,000 files, with unique comments, unique values or rare keys. A report took at
  most 5 seconds, and a rewrite at most 23, with four running at once.

Power cuts, and runs by someone who isn't root, weren't tried.

## 2027-01-08, a second review, of 8d71336
The code is the same, so the bugs and questions above still stand. This one looked elsewhere.

### Bugs, worst first
**3. A second run, after a price change, turns 277 KB of settings into 916 MB, as a saving.**

    mkdir -p rides/us/nyc
    for i in $(seq 10000); do echo "fee = 5  # agreed for zone $i" > rides/us/nyc/$i.conf; done
    hoist rides --write
    for i in $(seq 6000); do echo 'fee = 6' > rides/us/nyc/$i.conf; done
    hoist rides --write

- Input: those commands.
- Right: the tree stays near its size, or else the user is warned first. SPEC.md's aim is fewer
  repeats, and README.md gives 650 MB of memory for 50,000 zones. Each step follows NOTES.md's rule
  that a line's comments go to every line that takes over its zones, but no owner would want the sum.
- Seen: `Saved 2,000 of 6,001 setting lines, changing 10,001 files.` and no warning. Each of the
  4,000 zones that still pays 5 now has all 10,000 zones' comments, so 16,000 lines became 40 million.
  The run took 3 GB of memory, and so did the report alone. With 1,000 zones, 27 KB became 8.8 MB.
  With 50,000, I killed the report when it passed 12 GB, after 10 seconds.

**4. After a disk error or a full quota, a changed file can belong to root, with exit code 0.**

    mkdir -p rides/us/nyc; echo 'fee = 5' > rides/us.conf
    printf 'fee = 5\ntip = 1\n' > rides/us/nyc/jfk.conf
    chown 70:80 rides/us/nyc/jfk.conf; chmod 600 rides/us/nyc/jfk.conf    # the service's
    strace -f -o /dev/null -e inject=fchown:error=EIO:when=2 hoist rides --write

- Input: those commands, as root. strace makes one call fail. `EDQUOT` does the same as `EIO`.
- Right: saving stops with exit code 3, and jfk.conf is still the service's. README.md says that a
  failing disk changes no zone, and only lets a file become yours if you may not give it away, which
  root may. NOTES.md has the same fault stop the saving of a new file.
- Seen: `Saved 1 of 3 setting lines, changing 1 file.` and exit code 0. jfk.conf is 0:80 and 600, so
  the service can't read its zone. With `when=1`, the file loses its group instead.

### For the owner to decide
Each of these was seen. README.md allows the first three, and doesn't mention the others.
- **Should a pinned secret be copied into a file that anyone can read?** us.conf was 600 and said
  `token = s3 # @pin`. Three of a city's four zones said `token = demo`. The fourth zone's file,
  which was 644, gained `token = s3`, and the report doesn't say so.
- **Should an edit to a file that isn't being replaced stop the run?** us.conf and jfk.conf said
  `fee = 5`, and us.conf was changed to 6 during `--write`. jfk's line was still deleted, so it now
  pays 6, and the exit code is 0.
- **Should a colleague's run take a file from the service?** In a simulation, user 71 changed a file
  that was 70:81 and 660. It became 71:81, with exit code 0, so a service outside group 81 loses it.
- **May the service load the tree during `--write`?** A reader that took the city's file once, and
  then its 3,000 zones, found up to 71 of them with no `fee`, in 6 of 10 runs. The tree was right at
  each moment, but the line rose between the reads. README.md only warns against editing.
- **Should a run on the folder above the tree be refused?** This is bug 1's slip the other way round.
  With only countries and cities, `hoist . --write --prune` lifted `unit = mi` out of the tree into
  a new ./rides.conf, and deleted rides/us.conf and rides/uk.conf.
- **Should a read-only file be refused before anything is saved?** In a simulation without root, one
  stopped the run after the city's line was added, leaving 3 lines where there were 2. Each run then
  names the file and says "Run hoist again to finish", though that alone never helps.
- **Should a changed file keep its set-ID and sticky bits?** 2664 became 664. NOTES.md says that a
  changed file keeps its permissions, and only mentions those bits for a new one.

### What else was tried, and was right
- About 5,000 random countries of up to 25 cities, with up to 30 zones each, with sparse keys, pins
  and unset lines. Each was edited and hoisted four times in a row. A separate model checked the
  zones, pins, comments and fewest lines, and the ties: fewest new unset lines, then fewest new lines.
- A few huge files, with `--diff`: 100,000 keys, 11 MB lines and blocks of 200,000 comment lines. Also
  25,000 comments joining 25,000 others. Each took under 2 seconds.
- The diff piped into `git apply` and `patch` on the same tree, undone by `patch -R`, and piped into
  a second hoist with `--write`.
- Latin-1 and UTF-16 text, conflict markers, a folder named nyc.conf, a file named nyc.conf.conf, pins
  beside no-break spaces or Chinese text, a linked FOLDER, and options such as `--write=false`.
- A changed file keeps its extended attributes, and a run stops if it can't keep a group that decides
  who may read. So does a simulated run that can't read a zone.
- In one run under strace, each file was synced before its rename, and each stage before the next.

Real power cuts weren't tried, and runs by someone who isn't root were only simulated.
