// What another program saves in FOLDER while a run is replacing it.

import io
import sim
import server/scenarios { CommandResult, main_host, read_file, run_command, write_file }
import ./game_folder {
  Contents, PausedRuns, contents_of, kept_file, overwrite_game, sync_hill, with_game, without,
}
import ./helpers { not_empty }

// ## During a run

// Saves game/notes.txt, or returns false if the run has begun to write its last level.
fn save_notes_early() -> Bool {
  is_being_written = io.walk(".", _ => true).any(entry => {
    entry.name.starts_with(".partial-tree-of-game/") and entry.name.ends_with("cave.lvl")
  })

  if io.exists("game/cave.lvl") or is_being_written { return false }
  write_file("game/notes.txt", "notes")
  true
}

test "a file that's put in FOLDER before the last level is written is kept" with scenarios {
  with_game(() => {
    var runs = PausedRuns(contents_of("game"))
    while runs.next((_, _) => save_notes_early()) is some((outcome, was_in_time)) {
      if not was_in_time { continue }
      expect outcome == kept_file("notes.txt")
      expect io.list_names("game") == ["hill.lvl", "notes.txt", "stale.lvl", "stub.lvl"]
    }
  })
}

test "a file that's saved in FOLDER at any moment of an overwrite is still there" with scenarios {
  with_game(() => {
    var runs = PausedRuns(contents_of("game"))
    while runs.next((_, _) => write_file("game/notes.txt", "notes")) is not none {
      expect read_file("game/notes.txt") == "notes"
    }
  })
}

// Something that --overwrite may not delete. Some have the name of an old level or a new one.
table Arrival         | entry: Str {
  text                | "notes.txt"
  empty_file          | ".gitkeep"
  text_for_old_level  | "stale.lvl"
  text_for_new_level  | "cave.lvl"
  subfolder           | "art"
  subfolder_for_level | "cave.lvl"
}

// Returns false if the system tells the other program that it failed.
fn Arrival.save_in(self, folder: io.Folder) -> Bool {
  {
    match self {
      :empty_file => _ = folder.open_to_write(@entry)
      :subfolder | :subfolder_for_level => {
        folder.make_folders(@entry)
        folder.save("{@entry}/sketch.lvl", "TLVL\u{1}")
      }
      else => folder.save(@entry, "notes")
    }
  } catch _ {
    return false
  }

  true
}

fn Arrival.is_at(self, path: Str) -> Bool {
  match self {
    :empty_file => read_file(path) == ""
    :subfolder | :subfolder_for_level => read_file("{path}/sketch.lvl") == "TLVL\u{1}"
    else => read_file(path) == "notes"
  }
}

// Has another program save something at each moment of a run in turn. It opens `game` just then,
// or has had it open all along, as a shell that's in it would.
fn check_arrivals(arrival: Arrival, starts_empty: Bool, is_open_all_along: Bool) {
  old_levels: Contents = if starts_empty { [] } else { contents_of("game") }
  (report, new_levels) = (run_command(overwrite_game).stdout, contents_of("game"))
  beside = io.list_names(".")
  var runs = PausedRuns(old_levels)
  loop {
    (outcome, was_saved) = runs.next((_, old_folder) => {
      if is_open_all_along {
        arrival.save_in(old_folder)
      } else {
        io.exists("game") and arrival.save_in(io.Folder.open_to_edit("game"))
      }
    }) else break

    if not was_saved { continue }

    // Only by way of the old folder can it take the name of a level that's there to stay.
    is_renamed = outcome.stderr.contains("so one of them is now {arrival.entry}.1")
    name = if is_renamed { "{arrival.entry}.1" } else { Text(arrival.entry) }
    expect not is_renamed or (is_open_all_along and arrival.entry == "cave.lvl")
    expect arrival.is_at("game/{name}") and io.list_names(".") == beside
    if outcome.exit_code == 0 {
      expect outcome.stdout == report
      expect without(contents_of("game"), name) == without(new_levels, name)
    } else {
      expect outcome.exit_code == 3 and outcome.stdout == ""
      expect outcome.stderr.starts_with("game: it wasn't replaced, since game/{name} ")
      expect without(contents_of("game"), name) == without(old_levels, name)
    }
  }
}

test "whatever arrives in FOLDER, and whenever, it's there with the old levels or the new"
    with scenarios {
  run_as_written()
  set_time_limit(120s)
  with_game(() => check_arrivals(each(Arrival.all), each(false, true), each(false, true)))
}

// Makes the disk behave as NFS does.
fn disable_swaps() {
  main_host().edit_disk((edit disk) => {
    disk.supports_swaps = false
    disk.supports_new_renames = false
  })
}

test "what arrives is kept on a disk that can't swap, too" with scenarios {
  set_time_limit(120s)
  with_game(() => {
    disable_swaps()
    check_arrivals(each(Arrival.text, Arrival.text_for_new_level), false, each(false, true))
  })
}

// ## After a kill

// Kills the next run just after a file has arrived in the old folder. Returns false if that's too
// late.
fn kill_after_arrival(edit runs: PausedRuns) -> Bool {
  run = runs.next((process, old_folder) => {
    was_saved = Arrival.text.save_in(old_folder)
    sim.kill(process)
    was_saved
  })

  run is some((_, true))
}

test "whenever a run is killed, the next one finds a late file in FOLDER" with scenarios {
  set_time_limit(120s)
  with_game(() => {
    if each(false, true) { disable_swaps() }
    (next_run, refusal) =
      each((overwrite_game, kept_file("notes.txt")), ("{sync_hill} -o game", not_empty("game")))

    (old_levels, beside) = (contents_of("game"), io.list_names("."))
    _ = run_command(overwrite_game)
    new_levels = contents_of("game")
    var runs = PausedRuns(old_levels)
    while kill_after_arrival(edit runs) {
      expect run_command(next_run) == refusal
      expect read_file("game/notes.txt") == "notes" and io.list_names(".") == beside
      expect [old_levels, new_levels].has(without(contents_of("game"), "notes.txt"))
    }
  })
}

// Kills an overwrite at a moment that leaves notes.txt outside `game`. There are dozens in a row.
fn strand_notes() {
  var runs = PausedRuns(contents_of("game"), stride: 15)
  loop {
    expect kill_after_arrival(edit runs)
    if not io.exists("game/notes.txt") { return }
    io.remove_tree(".partial-tree-of-game")
  }
}

// Adds the warning that comes before a refusal if notes.txt was taken when it was moved back.
fn after_warning(refusal: CommandResult) -> CommandResult {
  warning = "game: two files were saved as notes.txt, so one of them is now notes.txt.1"
  CommandResult { ..refusal, stderr: "{warning}\n{refusal.stderr}" }
}

test "whatever fails in the run after a kill, a late file isn't lost" with scenarios {
  set_time_limit(120s)
  with_game(() => {
    strand_notes()
    _ = simulate(() => run_command(overwrite_game))

    // A power cut during a move can leave the file in both places, and then there's a warning too.
    outcome = run_command(overwrite_game)
    refusal = kept_file("notes.txt")
    expect outcome == if io.exists("game/notes.txt.1") { after_warning(refusal) } else { refusal }
    expect read_file("game/notes.txt") == "notes"
  })
}

test "a late file outlasts FOLDER's removal, and a newer file of its name" with scenarios {
  with_game(() => {
    strand_notes()
    if each(false, true) {
      io.remove_tree("game")
      expect run_command(overwrite_game).exit_code == 0
      expect read_file("game/notes.txt") == "notes"
    } else {
      write_file("game/notes.txt", "newer")
      expect run_command(overwrite_game) == after_warning(kept_file("notes.txt"))
      expect read_file("game/notes.txt") == "newer" and read_file("game/notes.txt.1") == "notes"
    }
  })
}
