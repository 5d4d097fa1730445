# Reviews

## 2027-01-07, of commit 76c2f45
**No new bug was found.** Some gaps could hurt a user, and are listed below for the owner.

### What was tried, on the built program
- 2,500 generated games, compared byte for byte with a separate model that turns pictures: `build`,
  `sets` and `show` back into `build`, `rebase`, and `sync` with shuffled replacements. They had
  tiles named like keywords or in other scripts, reused names, CR LF and byte order marks.
- Numbers and sizes at their limits, a level cut short at every byte, 3,000 altered levels with a
  good checksum, inputs from pipes, and the program piped into itself.
- `--overwrite` with odd names in FOLDER (hidden, not UTF-8, 255 bytes long), with links and `..` in
  `-o`, and with inputs that lead into FOLDER by a symbolic or a hard link.
- A kill or an error at each of over 500 file calls of an overwrite, with and without a disk that
  can swap, and 400 rounds of three runs at once. The levels were never mixed, and the run after a
  kill or an error always recovered.
- 4 million cells, 200,000 layers, a million unresolved cells, and 10,000 levels. None took over
  10 s. Memory grows as levels times tiles: 300 levels with 50,000 tiles took 1.5 GB.

Not tried: files that the user may not read or write, since the review ran as root.

### For the owner to decide, worst first
The commands use the levels from README.md's "Try it", and a folder `game` that holds only levels.

1. **A file that's saved into FOLDER late in an overwrite is deleted.** README.md names this gap,
   but rule 14 of NOTES.md has no exception for it. While 2,000 levels were being rebased with
   `-o game --overwrite`, another program wrote `game/notes.txt`. In 5 of 40 runs, with the write
   timed at even steps through the run, the file was deleted, with exit 0 and no message. That's a
   window of about 40 ms in a run of 0.3 s. With the flush slowed to 1 s, a new subfolder and its
   contents went too. Is that acceptable, or must rule 14 hold here as well?
2. **A report that's piped to a file in FOLDER is lost.**
   `rebase ../demo/changes.txt cave.lvl -o game --overwrite | sort > game/report.txt` exits with 0,
   prints nothing and leaves no report.txt, so nobody is told of cave.lvl's unresolved cell (rule
   3). The file of `| tee game/report.txt` is lost too. Each is still empty when it's checked, so
   the ticket allows this, but a plain `> game/report.txt` is refused. Should README.md warn of it?
3. **Exit code 3 doesn't always mean that the old levels are still there.** With
   `-o game --overwrite > /dev/full`, the run says "the output is incomplete: the disk is full" and
   exits with 3. But `game` has been replaced in full, and only the report is missing. A disk error
   just after the swap also gives 3, with the new levels in place. Should the message say that the
   levels were written?
4. **FOLDER can lose its group, and the group's rights, with no message.** With a umask of 022, a
   `game` of mode 775 is 755 after an overwrite. An empty `game` of mode 750 and group `games` gets
   the user's own group, with or without the option, which would lock out a game that reads it
   through `games`. The same folder with a level in it is refused, as NOTES.md says. Should these
   be kept or refused, or mentioned in README.md?
5. **A level that missed a rebase can go unnoticed,** as README.md says. Rebase only hill.lvl with
   `replace ramp_down with ramp_up:h` and `add ramp_down after ramp_up`. `report` then takes it
   together with the old cave.lvl, whose `ramp_down` cells now stand for the new tile. NOTES.md
   already accepts this.
6. **An overwrite from inside FOLDER is refused in words that won't help a designer.** In `game`,
   `-o ../game --overwrite` exits with 3, and says `Limits: denied a write to …` and "access is
   denied". So does the full path. Nothing is lost, and the same command works if `game` is empty.
   README.md and NOTES.md only say that `.` is refused.

### What README.md calls proved
Each sentence was read against its claims, and two said too much. In a scratch copy, the claims of
src/files.stet were still proved when the save wrote only the first level, and when the check of
FOLDER looked for each entry under a wrong name, and so took them all for gone. The committed
program does neither. README.md is corrected in the next commit.

## 2027-01-07, a second review, of commit 3d48f01
**No new bug was found.** This review looked where the first didn't, and adds seven gaps to its six.

### What was tried, on the built program
- Files and folders that the user may not read, write or enter, and odd umasks. These ran as root
  without its right to ignore file modes. Nothing was tried as a second user.
- 502 odd names, each as an input level, as `build`'s output, as FOLDER, and as a text file in
  FOLDER. Also spellings such as `./` and `link/./`, and paths near the system's longest. No text
  file or input was lost, and no level was left out.
- 20,000 garbled or shortened text files. None caused a panic, and each level that came of one was
  built again, byte for byte, from what `sets` and `show` print.
- 150 games rebased ten times each. Syncing any older level gave the last rebase's bytes.
- Mistyped and repeated options, swapped operands, UTF-16, limits on open files and file size, and a
  report to a terminal, a socket, a slow non-blocking pipe or a closed output.
- Builds, reports and overwrites in one folder at once. Some builds were refused as busy, and no
  report met a missing or damaged level.
- A level of 1 GB (6 s, 4 GB of memory). A million scattered `at` lines, 200,000 tiles on one line
  and 10,000 merges each took 2 s or less.

### For the owner to decide, worst first
The first three give wrong pictures with exit 0. The files are those of README.md's "Try it".

1. **A set's name with a space in it adds a tile to the set before.** With the two lines
   `terrain: grass dirt` and `cave walls: wall door`, `cave` becomes tile 3, of `terrain`. An
   editor's `row 3 4`, meant as `wall door`, is built as `cave wall`. That follows README.md's
   grammar, but it's an easy slip. Should a set's name have to start its line?
2. **Only the last `--replacements` is read.** Let a.txt have `replace ramp_down with ramp_up:h`,
   and b.txt have `replace ramp_up with slope` and `replace ramp_down with .`. A sync of hill.lvl to
   current.txt with `--replacements a.txt --replacements b.txt` empties the `ramp_down` cell. The
   same lines in one file are refused. The first file needn't even exist. A repeated `-o` also
   goes by the last. Should a repeated option be refused?
3. **Two gaps that README.md names give no warning when they happen.** Are its words enough?
   - `row 3 4` builds as `ramp_up ramp_down`. After the demo's rebase, building that text with what
     `sets` prints gives `sand ramp_up`, and can replace the level that was rebased correctly.
   - Add a new `ramp_down` to current.txt, and `sync` refuses the line that replaces the old one.
     Delete that line, as the message invites, and hill.lvl's old cell shows the new tile. The
     message doesn't say to give the new tile another name.
4. **An overwrite drops FOLDER's access list, which can let others in.** `game` had an ACL that let
   one named user read it, and gave its group nothing. Afterward it was a plain 750, so that user is
   locked out and the group may read it. Its default ACL, other attributes, and setgid or sticky bit
   go too. This widens the first review's gap 4. Should such a folder be refused?
5. **`--overwrite` deletes a level that's write-protected.** `build` refuses to replace a level of
   mode 444, but `--overwrite` deletes it with exit 0. A private level (600) comes back as 644. The
   ticket allows both. A write-protected FOLDER is refused, unless it's empty. Should README.md
   say so?
6. **`build` can replace a text file that's saved to `--out` while it runs,** as README.md says. It
   did so, with exit 0, when the flush was slowed to 1 s. NOTES.md's rule 8 has no such exception.
7. **Small things, which lose nothing.**
   - README.md says that any line break but LF or CR LF is refused. A lone CR or a form feed is
     accepted at the start or end of a line, where it changes no word.
   - A level with a tab in its file name is refused in words that don't name it, and that speak of
     "the TreeOptions' allow_control_chars".
   - If an old level can't be deleted, an overwrite exits with 0 and leaves it in
     `.partial-tree-of-game`, with no message.
