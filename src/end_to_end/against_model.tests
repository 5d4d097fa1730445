// Generated games, whose files and reports are compared with those of src/model.tests.

import server/scenarios { CommandResult, read_file_bytes, run_command, write_file }
import ../main { with_files }
import ../model {
  CellPlan, Flip, LayerPlan, LevelPlan, Model, RulePlan, SetsPlan, Step, Tile, TilePlan,
}
import ./helpers { stopped }

// ## Building

test "what's printed for any level that was built builds the same file" (plan: LevelPlan)
    with scenarios {
  with_files([], () => {
    var model = Model {}
    write_file("sets", model.sets_text())
    write_file("layers", model.add_level("first.lvl", plan))
    expect run_command("build sets layers -o first.lvl").exit_code == 0

    write_file("sets", run_command("sets first.lvl").stdout)
    for command in ["show", "show --numbers"] {
      write_file("layers", run_command("{command} first.lvl").stdout)
      expect run_command("build sets layers -o again.lvl").exit_code == 0
      expect read_file_bytes("again.lvl") == read_file_bytes("first.lvl")
    }
  })
}

// ## Rebasing

type LevelPlans = List<LevelPlan> where 1 <= it.size <= 3

// Builds some levels and rebases them, and expects every byte that's written to be the model's.
fn compare_with_model(plans: [LevelPlan], steps: [Step], may_lose_cells: Bool) {
  with_files([], () => {
    var model = Model {}
    write_file("sets", model.sets_text())
    for index, plan in plans {
      write_file("layers", model.add_level("{index}.lvl", plan))
      expect run_command("build sets layers -o {index}.lvl").exit_code == 0
    }

    original = copy model
    for step in steps {
      var next = copy model
      next.take_step(step)
      if may_lose_cells or next.objections().is_empty() { model = next }
    }

    write_file("changes", model.changes.join("\n"))
    names = model.levels.map(level => copy level.name)
    rebased = run_command("rebase changes {names.join(" ")} -o new")
    if model.objections().is_empty() {
      expect rebased == CommandResult { stdout: model.report("new") }
      for level in model.levels {
        expect read_file_bytes("new/{level.name}") == model.file_of(level)
      }

      expect run_command("report new/{names.join(" new/")}") == rebased
    } else {
      expect rebased == stopped(1, "{model.objections()}No level was written.")
      for name in names { expect read_file_bytes("new/{name}") is none }
    }

    for level in original.levels {
      expect read_file_bytes(level.name) == original.file_of(level)
    }
  })
}

test "a rebase agrees with a model that redraws every cell" (plans: LevelPlans, steps: List<Step>)
    with scenarios {
  compare_with_model(plans, steps, may_lose_cells: true)
}

// Most long lists remove a used tile, so this leaves those steps out.
test "a rebase that loses no cell agrees with the model" (plans: LevelPlans, steps: List<Step>)
    with scenarios {
  compare_with_model(plans, steps, may_lose_cells: false)
}

// ## Syncing

type OldLevels = List<(SetsPlan, LevelPlan)> where 1 <= it.size <= 3

// Builds each level with its own sets and syncs them, and expects every byte to be the model's.
fn compare_sync(old_levels: OldLevels, sets: SetsPlan, plans: [RulePlan], skipped: [Tile]) {
  with_files([], () => {
    var current = Model.with_sets(sets), summary = ""
    rules = current.valid_rules(plans, skipped)
    for index, (old_sets, plan) in old_levels {
      var older = Model.with_sets(old_sets)
      write_file("sets", older.sets_text())
      write_file("layers", older.add_level("{index}.lvl", plan))
      expect run_command("build sets layers -o {index}.lvl").exit_code == 0
      summary.add(current.sync(older, rules, "new"))
    }

    write_file("sets", current.sets_text())
    write_file("rules", model.rules_text(rules))
    names = current.levels.map(level => copy level.name)
    synced = run_command("sync sets {names.join(" ")} -o new --replacements rules")
    if not current.missing_tiles().is_empty() {
      expect synced == stopped(1, "{current.missing_tiles()}No level was written.")
      for name in names { expect read_file_bytes("new/{name}") is none }
      return
    }

    expect synced == CommandResult { stdout: summary + current.report("new") }
    expect run_command("sync sets new/{names.join(" new/")} -o again --replacements rules").stdout
      == names.map(name => "again/{name}: 0 renumbered, 0 replaced\n").join("")
        + current.report("again")
    for index, level in current.levels {
      expect run_command("sync sets {level.name} -o alone{index} --replacements rules").exit_code
        == 0
      for folder in ["new", "again", "alone{index}"] {
        expect read_file_bytes("{folder}/{level.name}") == current.file_of(level)
      }
    }
  })
}

test "a sync agrees with a model that redraws every cell" (
  old_levels: OldLevels,
  sets: SetsPlan,
  plans: [RulePlan; 8],
  skipped: List<Tile>,
) with scenarios {
  compare_sync(old_levels, sets, plans, skipped)
}

test "a sync that replaces every missing tile agrees with the model" (
  old_levels: OldLevels,
  sets: SetsPlan,
  plans: [RulePlan; 8],
) with scenarios {
  compare_sync(old_levels, sets, plans, skipped: [])
}

// Generated sets are seldom missing enough tiles for a long chain, so here only `a` is left. The
// level shows all eight tiles, and `b` to `h` are each replaced by the one before.
test "a long chain of flips agrees with the model" (links: [(Flip, u8); 8], cell_flips: [Flip; 8])
    with scenarios {
  all_tiles = SetsPlan { names: [], tiles: [TilePlan { set: :x, rank: 0 }; 8] }
  var only_a = SetsPlan { names: [], tiles: [TilePlan { set: none, rank: 0 }; 8] }
  only_a.tiles[0].set = :y
  cells =
    List.filled_by(8, at => CellPlan { number: at + 1, flips: [cell_flips[at]], is_packed: false })
  plan = LevelPlan { width: 4, height: 2, layers: [LayerPlan { cells, has_rows: true }] }
  chain = links.map(((flip, rank)) => RulePlan { other: 0, flips: [flip], rank })
  compare_sync([(all_tiles, plan)], only_a, chain, skipped: [])
}
