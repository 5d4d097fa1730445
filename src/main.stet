// The command line. README.md describes each command.

import cli
import io
import ./changes_text
import ./failure { Failure, bad_input }
import ./game { Game, GameError }
import ./inputs
import ./layers_text
import ./level { NamedLevel }
import ./printing { print }
import ./renumbering { Renumbering }
import ./replacements { Replacements }
import ./report
import ./save/all_levels { save_levels }
import ./save/names { name_in }
import ./save/one_level { save_level }
import ./sets_text
import ./syncing

// These two are the only ways to write a file, and each has claims that protect the inputs.
claim never uses files except [files.read, save_level, save_levels]

// A save clears away what a killed one left, so no input may come from there.
claim before io.read(path, _) { inputs.is_leftover(path) returned false }

// Stores layered tile maps in binary, and renumbers their cells when the tile sets change.
type Command =
  | build(Build)                // make a level file from the text of its tile sets and its layers
  | rebase(Rebase)              // apply a list of tile changes, and write the updated levels
  | sync(Sync)                  // bring levels of any age to the tile sets of one file
  | show(Show)                  // print a level's layers as text
  | sets(level: cli.File)       // print a level's tile sets as text
  | report(levels: LevelFiles)  // list the levels' unused tiles and unresolved cells

type LevelFiles = List<cli.File> where it.size > 0

data Build {
  sets: cli.File,
  layers: cli.File,
  out: cli.File,  // the level file to write
}

data Rebase {
  changes: cli.File,
  levels: LevelFiles,
  out: cli.File,    // the new folder for the updated levels
  overwrite: Bool,  // replace FOLDER if it holds only levels
}

data Sync {
  sets: cli.File,
  levels: LevelFiles,
  out: cli.File,            // the new folder for the updated levels
  overwrite: Bool,          // replace FOLDER if it holds only levels
  replacements: cli.File?,  // what to show in place of the tiles that SETS is missing
}

data Show {
  level: cli.File,
  numbers: Bool,  // print packed numbers in place of names
}

Command is cli.Cli
Build is cli.Cli { sets as "SETS", layers as "LAYERS", out as "-o --out FILE" }

Rebase is cli.Cli {
  changes as "CHANGES", levels as "LEVEL", out as "-o --out FOLDER"
}

Sync is cli.Cli {
  sets as "SETS", levels as "LEVEL", out as "-o --out FOLDER", replacements as "--replacements FILE"
}

Show is cli.Cli { level as "LEVEL" }

fn build(options: Build) {
  // Both inputs are protected from being overwritten.
  claim before save_level(_, out, sources) {
    identical(out, options.out)
      and sources.size == 2
      and identical(sources[0], options.sets)
      and identical(sources[1], options.layers)
  }

  // The designer is told of the unresolved cells in the level that was saved.
  claim if succeeds {
    last save_level(saved, _, _) returned _
      and last report.unresolved_cells(levels, catalog) returned text
      and levels.size == 1
      and levels[0].level == saved
      and catalog.sets == saved.sets
      and last print(printed) returned _
      and printed == text
  }

  catalog = inputs.parse_text(options.sets, text => sets_text.parse(text))
  level = inputs.parse_text(options.layers, text => layers_text.parse(text, catalog))
  save_level(level, options.out, [options.sets, options.layers])
  named = NamedLevel { name: options.out.text(), level }
  print(report.storage(named))
  print(report.unresolved_cells([named], catalog))
}

fn rebase(options: Rebase) {
  // The changes are the whole text of the file that was named.
  claim before changes_text.apply(text, _) {
    any io.read(path, _) returned contents {
      path == options.changes.path() and contents == text.bytes
    }
  }

  // The levels that were loaded are rewritten by what the change list made of their own sets.
  claim before Game.rebased(game, renumbering, _) {
    last inputs.load_game(given) returned loaded
      and identical(given, options.levels)
      and game.levels == loaded.levels
      and last changes_text.apply(_, catalog) returned outcome
      and catalog.sets == game.catalog.sets
      and renumbering.after.sets == outcome.catalog.sets
      and renumbering.removals == outcome.removals
  }

  // Nothing is saved unless every level was rewritten, and then they're all saved in one go.
  claim before save_levels(levels, folder, overwrite, _) {
    last Game.rebased returned some(updated)
      and levels == updated.levels
      and identical(folder, options.out)
      and overwrite == options.overwrite
  }

  // Every input is protected from --overwrite.
  claim before save_levels(_, _, _, inputs) {
    is_among(options.changes, inputs) and every level in options.levels { is_among(level, inputs) }
  }

  claim never uses files except [files.read, save_levels]
  claim save_levels.calls.size <= 1
  claim if succeeds { save_levels returned _ }

  // There's a report, and it's about the updated levels.
  claim if succeeds { print_report returned _ }
  claim before print_report(game) {
    last Game.rebased returned some(updated)
      and game.levels == updated.levels
      and game.catalog.sets == updated.catalog.sets
  }

  new_names = options.levels.map(file => name_in(options.out, file.text()))
  require_distinct(new_names)

  game = inputs.load_game(options.levels)
  outcome = inputs.parse_text(options.changes, text => changes_text.apply(text, game.catalog))
  renumbering = Renumbering(game.catalog, outcome.catalog, outcome.removals)
  updated = game.rebased(renumbering, new_names) else {
    // Every level is tried, so that the designer hears of all the obstacles at once.
    obstacles =
      game.levels.flat_map(named => report.obstacles(named, renumbering, options.changes.text()))
    fail blocked_by(obstacles)
  }

  inputs = [options.changes] + options.levels
  save_levels(updated.levels, options.out, options.overwrite, inputs)
  print_report(updated)
}

fn sync(options: Sync) {
  // The sets and the rules are the whole text of the files that were named.
  claim before sets_text.parse(text) { was_read(options.sets, text) }
  claim before changes_text.parse_rules(text) {
    options.replacements is some(file) and was_read(file, text)
  }

  // The levels that were loaded are synced to those sets, by those rules or by none.
  claim before syncing.sync(levels, replacements, _, _) {
    last inputs.load_levels(given) returned loaded
      and identical(given, options.levels)
      and levels == loaded
      and last sets_text.parse returned catalog
      and replacements.catalog.sets == catalog.sets
      and if options.replacements is none {
        replacements.follows([])
      } else {
        last changes_text.parse_rules returned rules and replacements.follows(rules)
      }
  }

  // Nothing is saved unless every level was synced, and then they're all saved in one go.
  claim before save_levels(levels, folder, overwrite, _) {
    last syncing.sync returned synced
      and levels == synced.game.levels
      and identical(folder, options.out)
      and overwrite == options.overwrite
  }

  // Every input is protected from --overwrite.
  claim before save_levels(_, _, _, inputs) {
    is_among(options.sets, inputs)
      and (every level in options.levels { is_among(level, inputs) })
      and if options.replacements is some(file) { is_among(file, inputs) }
  }

  claim never uses files except [files.read, save_levels]
  claim save_levels.calls.size <= 1
  claim if succeeds { save_levels returned _ }

  // There's a report, and it's about the updated levels.
  claim if succeeds { print_report returned _ }
  claim before print_report(game) {
    last syncing.sync returned synced
      and game.levels == synced.game.levels
      and game.catalog.sets == synced.game.catalog.sets
  }

  new_names = options.levels.map(file => name_in(options.out, file.text()))
  require_distinct(new_names)

  levels = inputs.load_levels(options.levels)
  catalog = inputs.parse_text(options.sets, text => sets_text.parse(text))
  replacements = match options.replacements {
    some(file) =>
      inputs.parse_text(file, text => Replacements(catalog, changes_text.parse_rules(text)))
    none => Replacements.empty(catalog)
  }

  synced = syncing.sync(levels, replacements, new_names, options.sets.text()) catch e {
    fail match e {
      GameError(problem) => bad_input(problem.message())
      syncing.CannotSync(blocked) => blocked_by(blocked.obstacles)
    }
  }

  var inputs = [options.sets] + options.levels
  if options.replacements is some(file) { inputs.push(file) }
  save_levels(synced.game.levels, options.out, options.overwrite, inputs)
  print(synced.summary())
  print_report(synced.game)
}

fn blocked_by(obstacles: [Text]) -> Failure {
  bad_input("{obstacles.join("\n")}\nNo level was written.")
}

fn require_distinct(paths: [Text]) {
  var seen = Set<Text>()
  for path in paths {
    if seen.has(path) {
      fail Failure { reason: :usage, message: "{path}: two of the levels would get this name" }
    }

    seen.add(path)
  }
}

fn show(options: Show) {
  game = inputs.load_game([options.level])
  notation: layers_text.Notation = if options.numbers { :numbers } else { :names }
  print(layers_text.format(game.levels[0].level, game.catalog, notation))
}

fn report_on(level_files: LevelFiles) {
  // A tile would seem unused if a level were left out.
  claim if succeeds { print_report returned _ }
  claim before print_report(game) {
    last inputs.load_game(given) returned loaded
      and identical(given, level_files)
      and game.levels == loaded.levels
  }

  print_report(inputs.load_game(level_files))
}

fn print_report(game: Game) {
  claim if succeeds {
    (any print(text) returned _ { text == report.unused_report(game.levels, game.catalog) })
      and any print(text) returned _ { text == report.unresolved_report(game.levels, game.catalog) }
  }

  for named in game.levels { print(report.storage(named)) }
  print(report.unused_tiles(game.levels, game.catalog))
  print(report.unresolved_cells(game.levels, game.catalog))
}

fn run(command: Command) {
  match command {
    :build(options) => build(options)
    :rebase(options) => rebase(options)
    :sync(options) => sync(options)
    :show(options) => show(options)
    :sets(level) => print(sets_text.format(inputs.load_game([level]).catalog))
    :report(levels) => report_on(levels)
  }
}

fn main() -> u8 {
  command = cli.read<Command>("rebaser", reject_repeats: true) catch e { return cli.report(e) }
  run(command) catch failure {
    io.print_error(failure.message)
    return failure.reason.exit_code
  }

  0
}

// ## The terms of the claims

spec fn was_read(file: cli.File, text: Str) -> Bool {
  any io.read(path, _) returned contents { path == file.path() and contents == text.bytes }
}

spec fn is_among(file: cli.File, inputs: [cli.File]) -> Bool {
  any input in inputs { identical(input, file) }
}
