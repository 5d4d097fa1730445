// The command line. README.md describes each command.

import cli
import io
import ./inputs
import ./layers_text
import ./level { NamedLevel }
import ./printing { print, print_report }
import ./report
import ./save/all_levels { save_levels }
import ./save/one_level { save_level }
import ./sets_text
import ./updating { LevelFiles, Update, update }

// These two are the only ways to write a file, and each has claims that protect the inputs.
claim never uses files except [files.read, save_level, save_levels]

// A save clears away what a killed one left, so no input may come from there.
claim before io.read(path, _) { inputs.is_leftover(path) returned false }

// Stores layered tile maps in binary, and renumbers their cells when the tile sets change.
type Command =
  | build(Build)                // make a level file from the text of its tile sets and its layers
  | rebase(Rebase)              // apply a list of tile changes, and write the updated levels
  | sync(Sync)                  // bring levels of any age to the tile sets of one file
  | show(Show)                  // print a level's layers as text
  | sets(level: cli.File)       // print a level's tile sets as text
  | report(levels: LevelFiles)  // list the levels' unused tiles and unresolved cells

data Build {
  sets: cli.File,
  layers: cli.File,
  out: cli.File,  // the level file to write
}

data Rebase {
  changes: cli.File,
  levels: LevelFiles,
  out: cli.File,    // the new folder for the updated levels
  overwrite: Bool,  // replace FOLDER if it holds only levels
}

data Sync {
  sets: cli.File,
  levels: LevelFiles,
  out: cli.File,            // the new folder for the updated levels
  overwrite: Bool,          // replace FOLDER if it holds only levels
  replacements: cli.File?,  // what to show in place of the tiles that SETS is missing
}

data Show {
  level: cli.File,
  numbers: Bool,  // print packed numbers in place of names
}

Command is cli.Cli
Build is cli.Cli { sets as "SETS", layers as "LAYERS", out as "-o --out FILE" }

Rebase is cli.Cli {
  changes as "CHANGES", levels as "LEVEL", out as "-o --out FOLDER"
}

Sync is cli.Cli {
  sets as "SETS", levels as "LEVEL", out as "-o --out FOLDER", replacements as "--replacements FILE"
}

Show is cli.Cli { level as "LEVEL" }

fn build(options: Build) {
  // Both inputs are protected from being overwritten.
  claim before save_level(_, out, sources) {
    identical(out, options.out)
      and sources.size == 2
      and identical(sources[0], options.sets)
      and identical(sources[1], options.layers)
  }

  // The designer is told of the unresolved cells in the level that was saved.
  claim if succeeds {
    last save_level(saved, _, _) returned _
      and last report.unresolved_cells(levels, catalog) returned text
      and levels.size == 1
      and levels[0].level == saved
      and catalog.sets == saved.sets
      and last print(printed) returned _
      and printed == text
  }

  catalog = inputs.parse_text(options.sets, text => sets_text.parse(text))
  level = inputs.parse_text(options.layers, text => layers_text.parse(text, catalog))
  save_level(level, options.out, [options.sets, options.layers])
  named = NamedLevel { name: options.out.text(), level }
  print(report.storage(named))
  print(report.unresolved_cells([named], catalog))
}

fn show(options: Show) {
  game = inputs.load_game([options.level])
  notation: layers_text.Notation = if options.numbers { :numbers } else { :names }
  print(layers_text.format(game.levels[0].level, game.catalog, notation))
}

fn report_on(level_files: LevelFiles) {
  // A tile would seem unused if a level were left out.
  claim if succeeds { print_report returned _ }
  claim before print_report(game) {
    last inputs.load_game(given) returned loaded
      and identical(given, level_files)
      and game.levels == loaded.levels
  }

  print_report(inputs.load_game(level_files))
}

fn run(command: Command) {
  claim before update(asked) { is_asked_for(asked, command) }

  match command {
    :build(options) => build(options)
    :rebase(Rebase { changes, levels, out, overwrite }) =>
      update(Update { levels, out, overwrite, method: :rebase(changes) })
    :sync(Sync { sets, levels, out, overwrite, replacements }) =>
      update(Update { levels, out, overwrite, method: :sync(sets, replacements) })
    :show(options) => show(options)
    :sets(level) => print(sets_text.format(inputs.load_game([level]).catalog))
    :report(levels) => report_on(levels)
  }
}

fn main() -> u8 {
  command = cli.read<Command>("rebaser", reject_repeats: true) catch e { return cli.report(e) }
  run(command) catch failure {
    io.print_error(failure.message)
    return failure.reason.exit_code
  }

  0
}

// ## The terms of the claims

// Whether each part of an update is the one that the command line gave.
spec fn is_asked_for(asked: Update, command: Command) -> Bool {
  Update { levels, out, overwrite, method } = asked
  match method {
    :rebase(changes) =>
      identical(command, Command.rebase(Rebase { changes, levels, out, overwrite }))
    :sync(sets, replacements) =>
      identical(command, Command.sync(Sync { sets, levels, out, overwrite, replacements }))
  }
}
