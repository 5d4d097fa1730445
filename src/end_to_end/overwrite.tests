// What `rebase` and `sync` do with a FOLDER that's already there, with --overwrite and without.

import file_details
import io
import server/scenarios {
  CommandResult, check_all_or_nothing, check_concurrent, main_host, read_file_bytes, run_command,
  write_file,
}
import ./game_folder {
  contents_of, expect_refusal, kept, kept_file, overwrite_game, rebase_both, sync_hill, updates,
  with_game,
}
import ./helpers { already_exists, not_empty, stopped, with_numbered_cave }

// ## Replacing a folder

test "--overwrite writes to one folder again and again" with scenarios {
  with_game(() => {
    expect run_command(overwrite_game) == CommandResult {
      stdout: """
        game/hill.lvl: layer ground is dense, 12 bytes
        game/cave.lvl: layer ground is sparse, 12 bytes
        unused tiles: 1
          terrain: sand
        unresolved cells: 0

        """,
    }

    synced = """
      game/hill.lvl: layer ground is dense, 12 bytes
      unused tiles: 1
        props: chest
      unresolved cells: 0

      """
    expect run_command("sync current.txt hill.lvl --overwrite -o game")
      == CommandResult { stdout: "game/hill.lvl: 3 renumbered, 0 replaced\n{synced}" }
    expect run_command("show game/cave.lvl") == stopped(2, "game/cave.lvl: no such file or folder")

    expect_refusal("sync small.txt hill.lvl -o game --overwrite", stopped(1, """
      small.txt: ramp is missing and needs a replacement, for 1 cell, starting in hill.lvl, layer ground, at 1 0
      No level was written.
      """))
    expect run_command("report game/hill.lvl") == CommandResult { stdout: synced }

    write_file("docs/hill.lvl", "")
    write_file("docs/notes.txt", "Ideas for the cave.\n")
    expect run_command("rebase changes.txt hill.lvl -o docs --overwrite")
      == stopped(3, "docs: it wasn't replaced, since docs/notes.txt isn't a version 1 level file")
  })
}

test "--overwrite makes no difference to a new or empty folder" with scenarios {
  with_game(() => {
    command = "{each(updates)} -o new"
    expected = (run_command(command), contents_of("new"))
    io.remove_tree("new")
    if each(false, true) {
      io.make_folders("new")
      file_details.chown("new", none, 5)
      file_details.chmod("new", 0o770)
    }

    expect (run_command("{command} --overwrite"), contents_of("new")) == expected
  })
}

test "a folder that isn't empty is refused without --overwrite, which is suggested" with scenarios {
  with_game(() => {
    out = each("game", "game/")
    expect_refusal("{each(updates)} -o {out}", not_empty(out))
  })
}

test "a file, a link and `.` are refused alike, with --overwrite or without" with scenarios {
  with_game(() => {
    file_details.make_symlink("game", "link")
    file_details.make_symlink("nowhere", "broken")
    command = "{each(updates)} {each("", "--overwrite")}"
    for out in ["game/hill.lvl", "game/stub.lvl", "link", "link/", "broken"] {
      expect_refusal("{command} -o {out}", stopped(3, "{out}: {already_exists}"))
    }

    for out in [".", "game/.", "link/."] {
      expect_refusal(
        "{command} -o {out}",
        stopped(3, "{out}: the path or the operation is invalid"),
      )
    }
  })
}

// ## What may be deleted

test "--overwrite keeps a folder with a file that isn't a level, hidden or not" with scenarios {
  with_game(() => {
    name = each(".notes", "hill.lvl", "zoo.lvl")
    write_file("game/{name}", each("\n", "TLVL", "TLVL\u{2}more", " TLVL\u{1}"))
    expect_refusal("{each(updates)} -o game --overwrite", kept_file(name))
  })
}

test "--overwrite deletes an empty file only if its name ends in .lvl" with scenarios {
  with_numbered_cave(() => {
    name = each("report.txt", ".gitkeep", "lvl", "old.lvl.bak", "old.LVL")
    for path in ["game/{name}", "game/old.lvl", "stubs/old.lvl"] { write_file(path, "") }
    refusal = kept_file(name)
    expect_refusal("rebase changes.txt cave.lvl -o game --overwrite", refusal)

    // That comes before the refusal of an input.
    expect_refusal("rebase game/{name} cave.lvl -o game --overwrite", refusal)

    expect run_command("sync current.txt cave.lvl -o stubs --overwrite --replacements a.txt")
      == CommandResult {
        stdout: """
          stubs/cave.lvl: 0 renumbered, 1 replaced
          stubs/cave.lvl: layer ground is dense, 8 bytes
          unused tiles: 2
            terrain: grass dirt
          unresolved cells: 0

          """,
      }

    expect io.list_names("stubs") == ["cave.lvl"]
    expect run_command("show stubs/cave.lvl")
      == CommandResult { stdout: "size 2 1\n\nlayer ground  # dense, 8 bytes\nrow wall wall:h\n" }

    expect run_command("build sets.txt cave.txt -o game/{name}").exit_code == 0
  })
}

test "--overwrite keeps a folder with anything but regular files" with scenarios {
  with_game(() => {
    match each(0..5) {
      0 => io.make_folders("game/odd")
      1 => write_file("game/odd/deep.lvl", "TLVL\u{1}")
      2 => file_details.make_symlink("hill.lvl", "game/odd")
      3 => file_details.make_symlink("nowhere", "game/odd")
      else => file_details.make_pipe("game/odd", 0o666)
    }

    expect_refusal("{each(updates)} -o game --overwrite", kept("game/odd isn't a regular file"))
  })
}

test "--overwrite keeps a folder with a file that it can't read" with scenarios {
  with_game(() => {
    name = each("stale.lvl", "stub.lvl")
    file_details.chmod("game/{name}", 0o200)
    expect_refusal(
      "{each(updates)} -o game --overwrite",
      kept("game/{name} can't be read: access is denied"),
    )
  })
}

test "--overwrite keeps a folder that it can't list" with scenarios {
  with_game(() => {
    before = contents_of("game")
    file_details.chmod("game", each(0o300, 0))
    expect run_command("{rebase_both} -o game") == not_empty("game")
    expect run_command("{each(updates)} -o game --overwrite")
      == stopped(3, "game: access is denied")
    file_details.chmod("game", 0o700)
    expect contents_of("game") == before
  })
}

test "--overwrite deletes a level that's write-protected, which build wouldn't" with scenarios {
  with_game(() => {
    file_details.chmod("game/stale.lvl", 0o444)
    expect_refusal(
      "build sets.txt hill.txt -o game/stale.lvl",
      stopped(3, "game/stale.lvl: access is denied"),
    )
    expect run_command(overwrite_game).exit_code == 0
    expect io.list_names("game") == ["cave.lvl", "hill.lvl"]
  })
}

type OldName = hill | cave | other | hidden

// A file's contents are the first bytes of the signature, and then any others.
data OldFile { name: OldName, signature_size: SignatureSize, rest: List<u8> }
type SignatureSize = Int where 0 <= it <= 9

test "--overwrite gives what a new folder would get, or keeps every file" (old_files: List<OldFile>)
    with scenarios {
  with_game(() => {
    command = "{each(updates)} -o new"
    expected = (run_command(command), contents_of("new"))
    io.remove_tree("new")

    var old_contents = Map<Text, List<u8>>()
    for file in old_files {
      name = if file.name is :hidden { ".hidden" } else { "{file.name}.lvl" }
      old_contents[name] = concat(["TLVL\u{1}".first_bytes(file.signature_size), file.rest])
    }

    var others = List<Text>()
    for name, contents in old_contents {
      write_file("new/{name}", contents)
      is_stub = contents.is_empty() and name != ".hidden"
      if not (is_stub or contents.starts_with("TLVL\u{1}")) { others.push(name) }
    }

    outcome = run_command("{command} --overwrite")
    if others.min() is some(first) {
      expect outcome
        == stopped(3, "new: it wasn't replaced, since new/{first} isn't a version 1 level file")
      expect contents_of("new").size == old_contents.size
      for name, contents in old_contents { expect read_file_bytes("new/{name}") == contents }
    } else {
      expect (outcome, contents_of("new")) == expected
    }
  })
}

// ## Inputs

test "a mistake in an input is reported before what FOLDER holds" with scenarios {
  with_game(() => {
    write_file("game/notes.txt", "notes")
    write_file("typo.txt", "remove chests")
    expect_refusal(
      "rebase typo.txt hill.lvl -o game --overwrite",
      stopped(1, "typo.txt:1: there's no tile named chests at this point"),
    )
    expect_refusal(
      "sync current.txt hill.txt -o game --overwrite",
      stopped(1, "hill.txt: this isn't a level file"),
    )
  })
}

test "--overwrite won't delete an input" with scenarios {
  with_game(() => {
    file_details.make_symlink("game/hill.lvl", "link.lvl")
    file_details.make_symlink("game", "linked")
    write_file("bare.txt", "size 1 1")
    expect run_command("build sets.txt bare.txt -o bare.lvl").exit_code == 0

    // The stub is empty, so it's a valid file of changes, sets or replacements.
    (command, input) = each(
      ("rebase changes.txt cave.lvl game/hill.lvl", "game/hill.lvl"),
      ("rebase changes.txt link.lvl", "link.lvl"),
      ("rebase game/stub.lvl hill.lvl", "game/stub.lvl"),
      ("sync sets.txt linked/stale.lvl hill.lvl", "linked/stale.lvl"),
      ("sync game/stub.lvl bare.lvl", "game/stub.lvl"),
      ("sync sets.txt hill.lvl --replacements game/stub.lvl", "game/stub.lvl"),
    )
    out = each("game", "./game/", "linked/../game")
    expect_refusal(
      "{command} -o {out} --overwrite",
      stopped(2, "{out}: --out holds {input}, which is one of the inputs"),
    )
  })
}

test "--overwrite won't delete an input that's spelled in another case" with scenarios {
  with_game(() => {
    main_host().edit_disk((edit disk) => disk.ignores_case = true)
    expect_refusal(
      "rebase changes.txt game/hill.lvl -o Game --overwrite",
      stopped(2, "Game: --out holds game/hill.lvl, which is one of the inputs"),
    )
  })
}

test "of two hard links to a level, the one that's outside FOLDER may be an input" with scenarios {
  with_game(() => {
    before = read_file_bytes("cave.lvl")
    file_details.make_hard_link("cave.lvl", "game/cave.lvl")
    expect_refusal(
      "rebase changes.txt game/cave.lvl -o game --overwrite",
      stopped(2, "game: --out holds game/cave.lvl, which is one of the inputs"),
    )

    expect run_command("rebase changes.txt cave.lvl -o game --overwrite").exit_code == 0
    expect read_file_bytes("cave.lvl") == before
    expect io.list_names("game") == ["cave.lvl"] and read_file_bytes("game/cave.lvl") != before
  })
}

test "a text file in FOLDER is refused as one, even if it's an input" with scenarios {
  with_game(() => {
    write_file("game/changes.txt", "add sand after grass")
    expect_refusal(
      "rebase game/changes.txt game/hill.lvl -o game --overwrite",
      kept_file("changes.txt"),
    )
  })
}

test "a control character in a level's file name is refused after all else" with scenarios {
  with_game(() => {
    name = "a{each("\u{1}", "\u{1f}", "\u{7f}", "\u{9f}")}.lvl"
    write_file(name, read_file_bytes("cave.lvl") else panic("the cave was built"))
    command = "{rebase_both} {name}"
    why = "a level's file name contains a control character"
    expect_refusal("{command} -o new", stopped(3, "new: {why}"))
    expect_refusal("{command} -o game --overwrite", stopped(3, "game: {why}"))

    expect_refusal("{command} -o game", not_empty("game"))
    file_details.chmod("game", 0o555)
    expect_refusal("{command} -o game --overwrite", kept("it's write-protected"))
  })
}

// ## Faults and other runs

test "whatever fails, --overwrite leaves all of the old levels or all of the new" with scenarios {
  set_time_limit(120s)
  with_game(() => check_all_or_nothing("{each(updates)} -o game --overwrite"))
}

test "two runs with --overwrite don't mix their levels" with scenarios {
  with_game(() => {
    out = each("game", "new")
    check_concurrent(
      "{rebase_both} -o {out} --overwrite",
      "{sync_hill} -o {out} --overwrite",
      busy: ["in progress"],
    )
  })
}
