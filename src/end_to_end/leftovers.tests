// What a run does with the hidden folder that a killed one left. late_files.tests kills real runs,
// and these tests lay out each case by hand.

import file_details
import io
import server/scenarios { read_file, run_command, write_file }
import ./game_folder { contents_of, expect_refusal, overwrite_game, rebase_both, with_game }
import ./helpers { not_empty, stopped }

const hidden = ".partial-tree-of-game"

// Leaves a level and one other file in a subfolder of the hidden folder.
fn leave(subfolder: Str, other_file: Str) {
  io.make_private_folders("./{hidden}")
  write_file("{hidden}/{subfolder}/left.lvl", "TLVL\u{1}")
  write_file("{hidden}/{subfolder}/{other_file}", "left")
}

// Runs a command that clears the hidden folder away, and then saves nothing.
fn clear_away() {
  expect run_command("{rebase_both} -o game") == not_empty("game")
  expect not io.exists("./{hidden}")
}

test "a draft is deleted whole, since only the killed run wrote in it" with scenarios {
  with_game(() => {
    before = contents_of("game")
    leave("draft", "half_written.lvl")
    clear_away()
    expect contents_of("game") == before
  })
}

test "any other folder loses its levels, and the rest goes back to FOLDER" with scenarios {
  with_game(() => {
    leave(each("spare", "spare-old", "taken", ".partial-tree-7"), "notes.txt")
    clear_away()
    expect io.list_names("game") == ["hill.lvl", "notes.txt", "stale.lvl", "stub.lvl"]
  })
}

test "a FOLDER that was set aside, and never replaced, is put back" with scenarios {
  with_game(() => {
    before = contents_of("game")
    spare = each("spare", ".partial-tree-7")
    io.make_private_folders("./{hidden}")
    write_file("{hidden}/{spare}/cave.lvl", "TLVL\u{1}")
    io.rename("game", "./{hidden}/{spare}-old")
    clear_away()
    expect contents_of("game") == before
  })
}

test "files of one name are all kept, and a long name is cut to fit a number" with scenarios {
  with_game(() => {
    name = "n".repeat(255)
    for subfolder in ["spare", "taken"] { leave(subfolder, name) }
    write_file("game/{name}", "newer")
    expect run_command("{rebase_both} -o game").exit_code == 3
    expect read_file("game/{name}") == "newer"
    for number in [1, 2] {
      expect read_file("game/{"n".repeat(230)}.{number}") == "left"
    }
  })
}

test "a file that can't go back stays where it is, and the run says so" with scenarios {
  with_game(() => {
    leave("spare", "notes.txt")
    file_details.chmod("game", 0o555)
    expect run_command(overwrite_game)
      == stopped(3, "game: some of what was in it is left in {hidden}, beside it: access is denied")
    expect read_file("{hidden}/taken/notes.txt") == "left"
  })
}

test "a file that has the hidden folder's name is left alone" with scenarios {
  with_game(() => {
    write_file(hidden, "notes")
    expect_refusal(overwrite_game, stopped(3, "game: {hidden} is in the way: it isn't a folder"))
    expect read_file(hidden) == "notes"
  })
}
