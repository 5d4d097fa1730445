// Mistakes in a text file, as each command that reads one reports them.

import io
import server/scenarios { CommandResult, read_file_bytes, run_command, write_file }
import ../main { with_files }
import ./helpers { stopped, with_cave, with_numbered_cave }

// ## Line breaks

test "a lone CR or a form feed is accepted only at either end of a line" with scenarios {
  with_cave(() => {
    mark = each("\r", "\u{c}")
    write_file("ends.txt", "{mark}size 1 1{mark} \nlayer a{mark}")
    expect run_command("build sets.txt ends.txt -o new.lvl").exit_code == 0
    write_file("inside.txt", "size 1 1{mark}layer a")
    expect run_command("build sets.txt inside.txt -o new.lvl").stderr
      .starts_with("inside.txt:1: there's a line break")
  })
}

// ## Comments

fn stray_hash(place: Str, word: Str) -> CommandResult {
  stopped(1, "{place}: `{word}` has a `#` in it: put a space before a comment")
}

test "build refuses a `#` in a word of either source" with scenarios {
  with_files([], () => {
    command = "build sets.txt cave.txt -o cave.lvl"
    write_file("sets.txt", "walls: wall#1 door\nprops: torch\n")
    write_file("cave.txt", "size 2 1\nlayer ground\nrow 1 2\n")
    expect run_command(command) == stray_hash("sets.txt:1", "wall#1")

    write_file("sets.txt", "walls: wall door\nprops: torch\n")
    write_file("cave.txt", "size 2 1\nlayer ground\nat 0 0 wall# door\n")
    expect run_command(command) == stray_hash("cave.txt:3", "wall#")

    write_file("cave.txt", "size 2 1# note\n")
    expect run_command(command) == stray_hash("cave.txt:1", "1#")
    expect read_file_bytes("cave.lvl") is none
  })
}

test "a `#` is harmless in a comment, but refused in a word of a change" with scenarios {
  with_files([], () => {
    write_file(
      "sets.txt",
      "\u{feff}#sheet#1\r\nwalls: wall door\t#was door#2\r\nprops: torch #\r\n",
    )
    write_file(
      "cave.txt",
      """
        ## cave ##
        size 2 1 #small
        layer ground
          # row door#2 .
        row wall door

        """,
    )
    expect run_command("build sets.txt cave.txt -o cave.lvl")
      == CommandResult { stdout: "cave.lvl: layer ground is dense, 8 bytes\nunresolved cells: 0\n" }

    write_file("bad.txt", "add moss before wall\nreplace door with wall#2:h\n")
    expect run_command("rebase bad.txt cave.lvl -o new") == stray_hash("bad.txt:2", "wall#2:h")
    expect read_file_bytes("new/cave.lvl") is none

    write_file("changes.txt", "add moss before wall\nreplace door with wall:h # see sheet#2\n")
    expect run_command("rebase changes.txt cave.lvl -o new") == CommandResult {
      stdout: """
        new/cave.lvl: layer ground is dense, 8 bytes
        unused tiles: 2
          walls: moss
          props: torch
        unresolved cells: 0

        """,
    }
  })
}

// ## Sets

fn misplaced_set(place: Str, word: Str) -> CommandResult {
  stopped(
    1,
    "{place}: `{word}` isn't first on its line: a set's name is one word that starts a line",
  )
}

test "build and sync refuse a set's name that isn't first on its line" with scenarios {
  with_numbered_cave(() => {
    write_file("spaced.txt", "terrain: grass dirt\ncave walls: wall door\n")
    expect run_command("build spaced.txt cave.txt -o cave.lvl")
      == misplaced_set("spaced.txt:2", "walls:")
    expect run_command("show cave.lvl").stdout.ends_with("row wall door\n")

    write_file(
      "joined.txt",
      "# Both sets on one line.\n\nterrain: grass dirt cave_walls: wall door\n",
    )
    expect run_command("sync joined.txt cave.lvl -o new")
      == misplaced_set("joined.txt:3", "cave_walls:")
    expect not io.exists("new")
  })
}
