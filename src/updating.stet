// The commands `rebase` and `sync`. They differ only in how they rewrite the levels.

import cli
import io
import ./changes_text
import ./failure { Failure, bad_input }
import ./game { Game, GameError }
import ./inputs { load_game, load_levels, parse_text }
import ./printing { print, print_report }
import ./renumbering { Renumbering }
import ./replacements { Replacements }
import ./report
import ./save/all_levels { save_levels }
import ./save/names { name_in }
import ./sets_text
import ./syncing { Synced }

pub type LevelFiles = List<cli.File> where it.size > 0

pub data Update { levels: LevelFiles, out: cli.File, overwrite: Bool, method: Method }
pub type Method = rebase(changes: cli.File) | sync(sets: cli.File, replacements: cli.File?)

// The updated levels, and any lines that come before the report on them.
data Rewritten { game: Game, summary: Text? = none }

// ## What they share

pub fn update(options: Update) {
  // Nothing is saved unless every level was rewritten, and then they're all saved in one go.
  claim before save_levels(levels, folder, overwrite, _) {
    last rewrite(asked, _) returned rewritten
      and identical(asked, options)
      and levels == rewritten.game.levels
      and identical(folder, options.out)
      and overwrite == options.overwrite
  }

  // Every input is protected from --overwrite.
  claim before save_levels(_, _, _, protected) { has_every_input(protected, options) }

  claim never uses files except [files.read, save_levels]
  claim save_levels.calls.size <= 1
  claim if succeeds { save_levels returned _ }

  // There's a report, and it's about the updated levels.
  claim if succeeds { print_report returned _ }
  claim before print_report(game) {
    last rewrite returned rewritten and identical(game, rewritten.game)
  }

  new_names = options.levels.map(file => name_in(options.out, file.text()))
  require_distinct(new_names)

  rewritten = rewrite(options, new_names)
  save_levels(rewritten.game.levels, options.out, options.overwrite, options.input_files())
  if rewritten.summary is some(summary) { print(summary) }
  print_report(rewritten.game)
}

fn require_distinct(paths: [Text]) {
  var seen = Set<Text>()
  for path in paths {
    if seen.has(path) {
      fail Failure { reason: :usage, message: "{path}: two of the levels would get this name" }
    }

    seen.add(path)
  }
}

// ## How they differ

fn Update.input_files(self) -> List<cli.File> {
  match @method {
    :rebase(changes) => [changes] + @levels
    :sync(sets, none) => [sets] + @levels
    :sync(sets, some(replacements)) => [sets] + @levels + [replacements]
  }
}

fn rewrite(options: Update, new_names: [Text]) -> Rewritten {
  claim if succeeds { is_rewritten(result.game, options) }

  match options.method {
    :rebase(changes) => Rewritten { game: rebase(options.levels, changes, new_names) }
    :sync(sets, replacements) => {
      synced = sync(options.levels, sets, replacements, new_names)
      Rewritten { summary: synced.summary(), game: take synced.game }
    }
  }
}

fn rebase(level_files: LevelFiles, changes_file: cli.File, new_names: [Text]) -> Game {
  // The changes are the whole text of the file that was named.
  claim before changes_text.apply(text, _) { was_read(changes_file, text) }

  // The levels that were loaded are rewritten by what the change list made of their own sets.
  claim before Game.rebased(game, renumbering, _) {
    last load_game(given) returned loaded
      and identical(given, level_files)
      and game.levels == loaded.levels
      and last changes_text.apply(_, catalog) returned outcome
      and catalog.sets == game.catalog.sets
      and renumbering.after.sets == outcome.catalog.sets
      and renumbering.removals == outcome.removals
  }

  claim if succeeds {
    last Game.rebased returned some(updated) and identical(result, updated)
  }

  game = load_game(level_files)
  outcome = parse_text(changes_file, text => changes_text.apply(text, game.catalog))
  renumbering = Renumbering(game.catalog, outcome.catalog, outcome.removals)
  game.rebased(renumbering, new_names) else {
    // Every level is tried, so that the designer hears of all the obstacles at once.
    obstacles =
      game.levels.flat_map(named => report.obstacles(named, renumbering, changes_file.text()))
    fail blocked_by(obstacles)
  }
}

fn sync(
  level_files: LevelFiles,
  sets_file: cli.File,
  replacements_file: cli.File?,
  new_names: [Text],
) -> Synced {
  // The sets and the rules are the whole text of the files that were named.
  claim before sets_text.parse(text) { was_read(sets_file, text) }
  claim before changes_text.parse_rules(text) {
    replacements_file is some(file) and was_read(file, text)
  }

  // The levels that were loaded are synced to those sets, by those rules or by none.
  claim before syncing.sync(levels, replacements, _, _) {
    last load_levels(given) returned loaded
      and identical(given, level_files)
      and levels == loaded
      and last sets_text.parse returned catalog
      and replacements.catalog.sets == catalog.sets
      and if replacements_file is none {
        replacements.follows([])
      } else {
        last changes_text.parse_rules returned rules and replacements.follows(rules)
      }
  }

  claim if succeeds {
    last syncing.sync returned synced and identical(result, synced)
  }

  levels = load_levels(level_files)
  catalog = parse_text(sets_file, text => sets_text.parse(text))
  replacements = match replacements_file {
    some(file) => parse_text(file, text => Replacements(catalog, changes_text.parse_rules(text)))
    none => Replacements.empty(catalog)
  }

  syncing.sync(levels, replacements, new_names, sets_file.text()) catch e {
    fail match e {
      GameError(problem) => bad_input(problem.message())
      syncing.CannotSync(blocked) => blocked_by(blocked.obstacles)
    }
  }
}

fn blocked_by(obstacles: [Text]) -> Failure {
  bad_input("{obstacles.join("\n")}\nNo level was written.")
}

// ## The terms of the claims

// Whether a game is what the chosen method last made of the files that were named.
spec fn is_rewritten(game: Game, options: Update) -> Bool {
  match options.method {
    :rebase(changes) => last rebase(level_files, changes_file, _) returned updated
      and identical(level_files, options.levels)
      and identical(changes_file, changes)
      and identical(game, updated)
    :sync(sets, replacements) => last sync(
      level_files, sets_file, replacements_file, _,
    ) returned synced
      and identical(level_files, options.levels)
      and identical(sets_file, sets)
      and identical(replacements_file, replacements)
      and identical(game, synced.game)
  }
}

spec fn was_read(file: cli.File, text: Str) -> Bool {
  any io.read(path, _) returned contents { path == file.path() and contents == text.bytes }
}

spec fn has_every_input(protected: [cli.File], options: Update) -> Bool {
  (every level in options.levels { is_among(level, protected) }) and match options.method {
    :rebase(changes) => is_among(changes, protected)
    :sync(sets, replacements) => is_among(sets, protected)
      and if replacements is some(file) { is_among(file, protected) }
  }
}

spec fn is_among(file: cli.File, protected: [cli.File]) -> Bool {
  any other in protected { identical(other, file) }
}
