# Reviews

## 2027-01-07, of commit 76c2f45
**No new bug was found.** Some gaps could hurt a user, and are listed below for the owner.

### What was tried, on the built program
- 2,500 generated games, compared byte for byte with a separate model that turns pictures: `build`,
  `sets` and `show` back into `build`, `rebase`, and `sync` with shuffled replacements. They had
  tiles named like keywords or in other scripts, reused names, CR LF and byte order marks.
- Numbers and sizes at their limits, a level cut short at every byte, 3,000 altered levels with a
  good checksum, inputs from pipes, and the program piped into itself.
- `--overwrite` with odd names in FOLDER (hidden, not UTF-8, 255 bytes long), with links and `..` in
  `-o`, and with inputs that lead into FOLDER by a symbolic or a hard link.
- A kill or an error at each of over 500 file calls of an overwrite, with and without a disk that
  can swap, and 400 rounds of three runs at once. The levels were never mixed, and the run after a
  kill or an error always recovered.
- 4 million cells, 200,000 layers, a million unresolved cells, and 10,000 levels. None took over
  10 s. Memory grows as levels times tiles: 300 levels with 50,000 tiles took 1.5 GB.

Not tried: files that the user may not read or write, since the review ran as root.

### For the owner to decide, worst first
The commands use the levels from README.md's "Try it", and a folder `game` that holds only levels.

1. **A file that's saved into FOLDER late in an overwrite is deleted.** README.md names this gap,
   but rule 14 of NOTES.md has no exception for it. While 2,000 levels were being rebased with
   `-o game --overwrite`, another program wrote `game/notes.txt`. In 5 of 40 runs, with the write
   timed at even steps through the run, the file was deleted, with exit 0 and no message. That's a
   window of about 40 ms in a run of 0.3 s. With the flush slowed to 1 s, a new subfolder and its
   contents went too. Is that acceptable, or must rule 14 hold here as well?
2. **A report that's piped to a file in FOLDER is lost.**
   `rebase ../demo/changes.txt cave.lvl -o game --overwrite | sort > game/report.txt` exits with 0,
   prints nothing and leaves no report.txt, so nobody is told of cave.lvl's unresolved cell (rule
   3). The file of `| tee game/report.txt` is lost too. Each is still empty when it's checked, so
   the ticket allows this, but a plain `> game/report.txt` is refused. Should README.md warn of it?
3. **Exit code 3 doesn't always mean that the old levels are still there.** With
   `-o game --overwrite > /dev/full`, the run says "the output is incomplete: the disk is full" and
   exits with 3. But `game` has been replaced in full, and only the report is missing. A disk error
   just after the swap also gives 3, with the new levels in place. Should the message say that the
   levels were written?
4. **FOLDER can lose its group, and the group's rights, with no message.** With a umask of 022, a
   `game` of mode 775 is 755 after an overwrite. An empty `game` of mode 750 and group `games` gets
   the user's own group, with or without the option, which would lock out a game that reads it
   through `games`. The same folder with a level in it is refused, as NOTES.md says. Should these
   be kept or refused, or mentioned in README.md?
5. **A level that missed a rebase can go unnoticed,** as README.md says. Rebase only hill.lvl with
   `replace ramp_down with ramp_up:h` and `add ramp_down after ramp_up`. `report` then takes it
   together with the old cave.lvl, whose `ramp_down` cells now stand for the new tile. NOTES.md
   already accepts this.
6. **An overwrite from inside FOLDER is refused in words that won't help a designer.** In `game`,
   `-o ../game --overwrite` exits with 3, and says `Limits: denied a write to …` and "access is
   denied". So does the full path. Nothing is lost, and the same command works if `game` is empty.
   README.md and NOTES.md only say that `.` is refused.

### What README.md calls proved
Each sentence was read against its claims, and two said too much. In a scratch copy, the claims of
src/files.stet were still proved when the save wrote only the first level, and when the check of
FOLDER looked for each entry under a wrong name, and so took them all for gone. The committed
program does neither. README.md is corrected in the next commit.
