# Notes

## Open questions
None.

## Rules that must always hold
1. After a rebase or a sync, every cell shows the same picture, the same way round, in the same
   place. A sync knows a picture by its tile's name. Where I replaced a tile, its cells show the
   replacement, with the flips combined correctly. A cell that names no tile never starts to show
   one, and I'm told where it is.
2. A tile that's still in use is never removed unless I name a replacement.
3. What an updated level holds never depends on which other levels were given.
4. Syncing a synced level again, with the same files, changes no byte of it.
5. A tile is reported as unused only if no cell of my levels shows it, and every such tile is.
6. Each layer is stored in the smaller of the two forms, and reads back exactly as it was. What
   `sets` and `show` print for a level that I built builds the same level.
7. No word of my text is ever cut short by a `#`. It's read whole, or the file is refused.
8. I get all of my updated levels or none of them, even if the run is killed, and my input files are
   never changed. `--overwrite` deletes or changes nothing but levels and empty `.lvl` files.
   Anything else is kept, whenever it was put in FOLDER, and if a kill leaves it somewhere else, no
   later run deletes it. After an overwrite succeeds, FOLDER holds exactly the files that the same
   run would have written to a new folder, and whatever arrived meanwhile and had to be kept.
9. `build` never changes a file that holds anything other than a level. It needn't notice one that's
   saved to its own `-o` while it runs.
10. No run changes who may read or write FOLDER.

## Other rules
### Names and text
- Names are compared byte for byte, so `Grass` and `grass` are different tiles.
- A name may use the letters, digits and accents of any script. Other spaces, symbols and invisible
  characters are refused in the text files, so no change or replacement can name a tile that has
  one. A level file with such a name is still read, and the way to rename it is to edit what `sets`
  and `show` print, and `build` that.
- Sets have different names from one another, and so do the layers in a level's text. A level file
  with two layers of one name is still read. A set may be empty, and a level may have no layers.
- A no-break space, or any other from outside ASCII, doesn't count as the space before a comment.

### Levels and changes
- Number 0 shows nothing, whatever its flips. If it has flips, it's kept and stored like any
  occupied cell, and it isn't reported as unresolved.
- A level file that stores a layer in its larger form is refused as damaged.
- A tile can't be replaced by itself, even mirrored, since running that list twice would undo it.
- In a rebase, a tile that's added under the name of a removed one is a new tile, and gets none of
  its cells.
- Of several faults in a replacements file, one is reported. For a tile that's replaced twice,
  that's the later line. For a chain that goes wrong, it's a line of the loop, or the line that
  names the unknown tile, and never one that only leads there.
- A level that's named twice in a `report` has its unresolved cells listed and counted twice.

### Saving
- `build` refuses a mistake in a source first (exit 1), then an `--out` that's one of its sources or
  the file or pipe that the report is printed to (2), and then a file that it may not replace (3).
- A rebase or a sync refuses a mistake in an input first (1), then an entry of FOLDER that it may
  not delete (3), then a FOLDER that holds an input or the report (2), then one whose permissions
  can't be kept (3), and last a level whose file name has a control character (3).
- Two levels with the same file name can't be rebased or synced together. The folder that's to hold
  FOLDER has to exist.
- An input may have a hard link in FOLDER, since it doesn't lose anything by that.
- Even if it's empty, a FOLDER is refused if it's another user's, if the user may not write it, or
  if its permissions change during the run. Its extended attributes aren't kept, apart from its
  access lists.
- Only a lowercase `.lvl` lets `--overwrite` delete an empty file. A file is judged by what it holds
  when it's deleted, so one that another program has opened, but not yet written, counts as empty.

### Late files and killed runs
- A late file with the name of one of the run's levels stops the run, if it arrived before the swap.
  The new levels may then have been in FOLDER for a moment.
- An overwrite waits for a program that keeps adding files to the old folder without a pause.
- Old levels stay in the hidden folder if a run is killed, or, with no message, if they can't be
  deleted. The next run to FOLDER deletes them, so every command refuses an input that's in there.
- Anything else in the hidden folder goes back to FOLDER before FOLDER is checked, with or without
  `--overwrite`. If FOLDER is missing, it goes in after the levels. If it can't be moved, the run
  says where it is and exits with 3.
- If FOLDER's NAME has over 238 bytes, the hidden folder is `.NAME.HASH.saving~`, with NAME cut
  short.
