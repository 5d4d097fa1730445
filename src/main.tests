// These tests run the real main on a simulated machine, as do those in src/end_to_end/.

import file_details
import io
import sim
import server/scenarios {
  CommandResult, main_host, read_file, read_file_bytes, run_command, write_file,
}
import ./end_to_end/game_folder {
  Contents, PausedRuns, contents_of, expect_refusal, kept, kept_file, overwrite_game,
  overwrite_pausing, reset_game, sync_hill, updates, with_game, without,
}
import ./end_to_end/helpers { not_empty, stopped, with_cave, with_numbered_cave }
import ./model {
  CellPlan, Flip, LayerPlan, LevelPlan, Model, RulePlan, SetsPlan, Step, Tile, TilePlan,
}

// Runs a test's commands on a machine that has the program, and these files.
pub fn with_files(sources: [(Str, [u8])], scene: fn()) {
  scenarios.run(main, autostart: false, files: sources, () => scene())
}

test "a failure names its file" with scenarios {
  with_cave(() => {
    write_file("bad.txt", "size 1 1\nlayer a\nrow ice")
    expect run_command("build sets.txt bad.txt -o bad.lvl")
      == stopped(1, "bad.txt:3: there's no tile named `ice`")
    expect read_file_bytes("bad.lvl") is none
    expect run_command("show cave.txt") == stopped(1, "cave.txt: this isn't a level file")
    expect run_command("build cave.lvl cave.txt -o x")
      == stopped(1, "cave.lvl: this isn't UTF-8 text")
    expect run_command("sets none") == stopped(2, "none: no such file or folder")
    expect run_command("build sets.txt cave.txt -o none/x")
      == stopped(3, "none/x: no such file or folder")
    expect run_command("build sets.txt").exit_code == 2
  })
}

test "an option with a value can't be given twice, in any spelling" with scenarios {
  with_numbered_cave(() => {
    before = io.list_names(".")
    sync = "sync current.txt cave.lvl --replacements a.txt"
    for again in ["--replacements b.txt", "--replacements=a.txt"] {
      expect run_command("{sync} -o new {again}")
        == stopped(2, "rebaser: --replacements was given twice (see --help)")
    }

    command = each("build sets.txt cave.txt", "rebase changes.txt cave.lvl", sync)
    first = each("-o new", "--out=new")
    for again in ["-o two", "-onew", "--out new", "--out=two"] {
      expect run_command("{command} {first} {again}")
        == stopped(2, "rebaser: --out was given twice (see --help)")
    }

    expect io.list_names(".") == before
  })
}

test "an option with no value may be repeated" with scenarios {
  with_numbered_cave(() => {
    expect run_command("show --numbers cave.lvl --numbers").stdout.ends_with("row 3 4\n")
    expect run_command("rebase changes.txt cave.lvl -o new --overwrite --overwrite").exit_code == 0
  })
}

// Saves game/notes.txt, or returns false if the run has begun to write its last level.
fn save_notes_early() -> Bool {
  is_being_written = io.walk(".", _ => true).any(entry => {
    entry.name.starts_with(".partial-tree-of-game/") and entry.name.ends_with("cave.lvl")
  })

  if io.exists("game/cave.lvl") or is_being_written { return false }
  write_file("game/notes.txt", "notes")
  true
}

test "a file that's put in FOLDER before the last level is written is kept" with scenarios {
  with_game(() => {
    var runs = PausedRuns(contents_of("game"))
    while runs.next((_, _) => save_notes_early()) is some((outcome, was_in_time)) {
      if not was_in_time { continue }
      expect outcome == kept_file("notes.txt")
      expect io.list_names("game") == ["hill.lvl", "notes.txt", "stale.lvl", "stub.lvl"]
    }
  })
}

test "a file that's saved in FOLDER at any moment of an overwrite is still there" with scenarios {
  with_game(() => {
    var runs = PausedRuns(contents_of("game"))
    while runs.next((_, _) => write_file("game/notes.txt", "notes")) is not none {
      expect read_file("game/notes.txt") == "notes"
    }
  })
}

// Something that --overwrite may not delete. Some have the name of an old level or a new one.
table Arrival         | entry: Str {
  text                | "notes.txt"
  empty_file          | ".gitkeep"
  text_for_old_level  | "stale.lvl"
  text_for_new_level  | "cave.lvl"
  subfolder           | "art"
  subfolder_for_level | "cave.lvl"
}

// Returns false if the system tells the other program that it failed.
fn Arrival.save_in(self, folder: io.Folder) -> Bool {
  {
    match self {
      :empty_file => _ = folder.open_to_write(@entry)
      :subfolder | :subfolder_for_level => {
        folder.make_folders(@entry)
        folder.save("{@entry}/sketch.lvl", "TLVL\u{1}")
      }
      else => folder.save(@entry, "notes")
    }
  } catch _ {
    return false
  }

  true
}

fn Arrival.is_at(self, path: Str) -> Bool {
  match self {
    :empty_file => read_file(path) == ""
    :subfolder | :subfolder_for_level => read_file("{path}/sketch.lvl") == "TLVL\u{1}"
    else => read_file(path) == "notes"
  }
}

// Has another program save something at each moment of a run in turn. It opens `game` just then,
// or has had it open all along, as a shell that's in it would.
fn check_arrivals(arrival: Arrival, starts_empty: Bool, is_open_all_along: Bool) {
  old_levels: Contents = if starts_empty { [] } else { contents_of("game") }
  (report, new_levels) = (run_command(overwrite_game).stdout, contents_of("game"))
  beside = io.list_names(".")
  var runs = PausedRuns(old_levels)
  loop {
    (outcome, was_saved) = runs.next((_, old_folder) => {
      if is_open_all_along {
        arrival.save_in(old_folder)
      } else {
        io.exists("game") and arrival.save_in(io.Folder.open_to_edit("game"))
      }
    }) else break

    if not was_saved { continue }

    // Only by way of the old folder can it take the name of a level that's there to stay.
    is_renamed = outcome.stderr.contains("so one of them is now {arrival.entry}.1")
    name = if is_renamed { "{arrival.entry}.1" } else { Text(arrival.entry) }
    expect not is_renamed or (is_open_all_along and arrival.entry == "cave.lvl")
    expect arrival.is_at("game/{name}") and io.list_names(".") == beside
    if outcome.exit_code == 0 {
      expect outcome.stdout == report
      expect without(contents_of("game"), name) == without(new_levels, name)
    } else {
      expect outcome.exit_code == 3 and outcome.stdout == ""
      expect outcome.stderr.starts_with("game: it wasn't replaced, since game/{name} ")
      expect without(contents_of("game"), name) == without(old_levels, name)
    }
  }
}

test "whatever arrives in FOLDER, and whenever, it's there with the old levels or the new"
    with scenarios {
  run_as_written()
  set_time_limit(120s)
  with_game(() => check_arrivals(each(Arrival.all), each(false, true), each(false, true)))
}

test "what arrives is kept on a disk that can't swap, too" with scenarios {
  set_time_limit(120s)
  with_game(() => {
    disable_swaps()
    check_arrivals(each(Arrival.text, Arrival.text_for_new_level), false, each(false, true))
  })
}

// Makes the disk behave as NFS does.
fn disable_swaps() {
  main_host().edit_disk((edit disk) => {
    disk.supports_swaps = false
    disk.supports_new_renames = false
  })
}

// Kills the next run just after a file has arrived in the old folder. Returns false if that's too
// late.
fn kill_after_arrival(edit runs: PausedRuns) -> Bool {
  run = runs.next((process, old_folder) => {
    was_saved = Arrival.text.save_in(old_folder)
    sim.kill(process)
    was_saved
  })

  run is some((_, true))
}

test "whenever a run is killed, the next one finds a late file in FOLDER" with scenarios {
  set_time_limit(120s)
  with_game(() => {
    if each(false, true) { disable_swaps() }
    (next_run, refusal) =
      each((overwrite_game, kept_file("notes.txt")), ("{sync_hill} -o game", not_empty("game")))

    (old_levels, beside) = (contents_of("game"), io.list_names("."))
    _ = run_command(overwrite_game)
    new_levels = contents_of("game")
    var runs = PausedRuns(old_levels)
    while kill_after_arrival(edit runs) {
      expect run_command(next_run) == refusal
      expect read_file("game/notes.txt") == "notes" and io.list_names(".") == beside
      expect [old_levels, new_levels].has(without(contents_of("game"), "notes.txt"))
    }
  })
}

// Kills an overwrite at a moment that leaves notes.txt outside `game`. There are dozens in a row.
fn strand_notes() {
  var runs = PausedRuns(contents_of("game"), stride: 15)
  loop {
    expect kill_after_arrival(edit runs)
    if not io.exists("game/notes.txt") { return }
    io.remove_tree(".partial-tree-of-game")
  }
}

// Adds the warning that comes before a refusal if notes.txt was taken when it was moved back.
fn after_warning(refusal: CommandResult) -> CommandResult {
  warning = "game: two files were saved as notes.txt, so one of them is now notes.txt.1"
  CommandResult { ..refusal, stderr: "{warning}\n{refusal.stderr}" }
}

test "whatever fails in the run after a kill, a late file isn't lost" with scenarios {
  set_time_limit(120s)
  with_game(() => {
    strand_notes()
    _ = simulate(() => run_command(overwrite_game))

    // A power cut during a move can leave the file in both places, and then there's a warning too.
    outcome = run_command(overwrite_game)
    refusal = kept_file("notes.txt")
    expect outcome == if io.exists("game/notes.txt.1") { after_warning(refusal) } else { refusal }
    expect read_file("game/notes.txt") == "notes"
  })
}

test "a late file outlasts FOLDER's removal, and a newer file of its name" with scenarios {
  with_game(() => {
    strand_notes()
    if each(false, true) {
      io.remove_tree("game")
      expect run_command(overwrite_game).exit_code == 0
      expect read_file("game/notes.txt") == "notes"
    } else {
      write_file("game/notes.txt", "newer")
      expect run_command(overwrite_game) == after_warning(kept_file("notes.txt"))
      expect read_file("game/notes.txt") == "newer" and read_file("game/notes.txt.1") == "notes"
    }
  })
}

test "FOLDER keeps its mode and its group" with scenarios {
  with_game(() => {
    io.make_folders("empty")
    (out, mode, group) = each(("game --overwrite", 0o2775, 0), ("empty", 0o750, 60))
    folder = out.cut(' ').0
    file_details.chown("./{folder}", none, group)
    file_details.chmod("./{folder}", mode)
    expect run_command("{each(updates)} -o {out}").exit_code == 0
    details = file_details.metadata("./{folder}", follow: false) else panic("it's there")
    expect (details.mode, details.group) == (mode, group)
  })
}

// The simulated disk has no access lists, so test/permissions.py covers those.
fn access_to_game() -> (Int, Int, Int) {
  details = file_details.metadata("game", follow: false) else panic("game is missing")
  (details.user, details.group, details.mode)
}

data AccessPlan { mode: Mode, group: u8, parent_sets_group: Bool, is_empty: Bool }
type Mode = Int where 0 <= it <= 0o7777

test "at no moment does a run change who may use FOLDER" (plan: AccessPlan, operation: u8)
    with scenarios {
  with_game(() => {
    if plan.is_empty { reset_game([]) }
    if plan.parent_sets_group {
      file_details.set_metadata(io.Folder.open_to_edit("."), mode: 0o2775, group: 9)
    }

    file_details.chown("game", none, Int(plan.group))
    file_details.chmod("game", plan.mode | 0o700)
    before = access_to_game()
    _ = overwrite_pausing(Int(operation) + 1, process => sim.kill(process))
    expect access_to_game() == before
    expect run_command(overwrite_game).exit_code == 0
    expect access_to_game() == before
  })
}

test "FOLDER is left as it was if its permissions can't be kept" with scenarios {
  with_game(() => {
    is_empty = each(false, true)
    if is_empty { reset_game([]) }
    why = match each(0..3) {
      0 => {
        file_details.chown("game", 7, none)
        "it belongs to another user"
      }
      1 => {
        file_details.chmod("game", 0o555)
        "it's write-protected"
      }
      else => {
        main_host().edit_disk((edit disk) => disk.fixed_mode = 0o777)
        "its mode can't be kept"
      }
    }

    before = access_to_game()
    expect_refusal("{each(updates)} -o game {if is_empty { "" } else { "--overwrite" }}", kept(why))
    expect access_to_game() == before
  })
}

test "a change of FOLDER's mode during an overwrite isn't undone" with scenarios {
  with_game(() => {
    var runs = PausedRuns(contents_of("game"))
    while runs.next((_, _) => file_details.chmod("game", 0o700)) is not none {
      expect access_to_game().2 == 0o700
    }
  })
}

type LevelPlans = List<LevelPlan> where 1 <= it.size <= 3

// Builds some levels and rebases them, and expects every byte that's written to be the model's.
fn compare_with_model(plans: [LevelPlan], steps: [Step], may_lose_cells: Bool) {
  with_files([], () => {
    var model = Model {}
    write_file("sets", model.sets_text())
    for index, plan in plans {
      write_file("layers", model.add_level("{index}.lvl", plan))
      expect run_command("build sets layers -o {index}.lvl").exit_code == 0
    }

    original = copy model
    for step in steps {
      var next = copy model
      next.take_step(step)
      if may_lose_cells or next.objections().is_empty() { model = next }
    }

    write_file("changes", model.changes.join("\n"))
    names = model.levels.map(level => copy level.name)
    rebased = run_command("rebase changes {names.join(" ")} -o new")
    if model.objections().is_empty() {
      expect rebased == CommandResult { stdout: model.report("new") }
      for level in model.levels {
        expect read_file_bytes("new/{level.name}") == model.file_of(level)
      }

      expect run_command("report new/{names.join(" new/")}") == rebased
    } else {
      expect rebased == stopped(1, "{model.objections()}No level was written.")
      for name in names { expect read_file_bytes("new/{name}") is none }
    }

    for level in original.levels {
      expect read_file_bytes(level.name) == original.file_of(level)
    }
  })
}

test "a rebase agrees with a model that redraws every cell" (plans: LevelPlans, steps: List<Step>)
    with scenarios {
  compare_with_model(plans, steps, may_lose_cells: true)
}

// Most long lists remove a used tile, so this leaves those steps out.
test "a rebase that loses no cell agrees with the model" (plans: LevelPlans, steps: List<Step>)
    with scenarios {
  compare_with_model(plans, steps, may_lose_cells: false)
}

type OldLevels = List<(SetsPlan, LevelPlan)> where 1 <= it.size <= 3

// Builds each level with its own sets and syncs them, and expects every byte to be the model's.
fn compare_sync(old_levels: OldLevels, sets: SetsPlan, plans: [RulePlan], skipped: [Tile]) {
  with_files([], () => {
    var current = Model.with_sets(sets), summary = ""
    rules = current.valid_rules(plans, skipped)
    for index, (old_sets, plan) in old_levels {
      var older = Model.with_sets(old_sets)
      write_file("sets", older.sets_text())
      write_file("layers", older.add_level("{index}.lvl", plan))
      expect run_command("build sets layers -o {index}.lvl").exit_code == 0
      summary.add(current.sync(older, rules, "new"))
    }

    write_file("sets", current.sets_text())
    write_file("rules", model.rules_text(rules))
    names = current.levels.map(level => copy level.name)
    synced = run_command("sync sets {names.join(" ")} -o new --replacements rules")
    if not current.missing_tiles().is_empty() {
      expect synced == stopped(1, "{current.missing_tiles()}No level was written.")
      for name in names { expect read_file_bytes("new/{name}") is none }
      return
    }

    expect synced == CommandResult { stdout: summary + current.report("new") }
    expect run_command("sync sets new/{names.join(" new/")} -o again --replacements rules").stdout
      == names.map(name => "again/{name}: 0 renumbered, 0 replaced\n").join("")
        + current.report("again")
    for index, level in current.levels {
      expect run_command("sync sets {level.name} -o alone{index} --replacements rules").exit_code
        == 0
      for folder in ["new", "again", "alone{index}"] {
        expect read_file_bytes("{folder}/{level.name}") == current.file_of(level)
      }
    }
  })
}

test "a sync agrees with a model that redraws every cell" (
  old_levels: OldLevels,
  sets: SetsPlan,
  plans: [RulePlan; 8],
  skipped: List<Tile>,
) with scenarios {
  compare_sync(old_levels, sets, plans, skipped)
}

test "a sync that replaces every missing tile agrees with the model" (
  old_levels: OldLevels,
  sets: SetsPlan,
  plans: [RulePlan; 8],
) with scenarios {
  compare_sync(old_levels, sets, plans, skipped: [])
}

// Generated sets are seldom missing enough tiles for a long chain, so here only `a` is left. The
// level shows all eight tiles, and `b` to `h` are each replaced by the one before.
test "a long chain of flips agrees with the model" (links: [(Flip, u8); 8], cell_flips: [Flip; 8])
    with scenarios {
  all_tiles = SetsPlan { names: [], tiles: [TilePlan { set: :x, rank: 0 }; 8] }
  var only_a = SetsPlan { names: [], tiles: [TilePlan { set: none, rank: 0 }; 8] }
  only_a.tiles[0].set = :y
  cells =
    List.filled_by(8, at => CellPlan { number: at + 1, flips: [cell_flips[at]], is_packed: false })
  plan = LevelPlan { width: 4, height: 2, layers: [LayerPlan { cells, has_rows: true }] }
  chain = links.map(((flip, rank)) => RulePlan { other: 0, flips: [flip], rank })
  compare_sync([(all_tiles, plan)], only_a, chain, skipped: [])
}

test "what's printed for any level that was built builds the same file" (plan: LevelPlan)
    with scenarios {
  with_files([], () => {
    var model = Model {}
    write_file("sets", model.sets_text())
    write_file("layers", model.add_level("first.lvl", plan))
    expect run_command("build sets layers -o first.lvl").exit_code == 0

    write_file("sets", run_command("sets first.lvl").stdout)
    for command in ["show", "show --numbers"] {
      write_file("layers", run_command("{command} first.lvl").stdout)
      expect run_command("build sets layers -o again.lvl").exit_code == 0
      expect read_file_bytes("again.lvl") == read_file_bytes("first.lvl")
    }
  })
}
