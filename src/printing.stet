// Standard output, which the reports and the text of `show` and `sets` go to.

import io
import ./failure { Failure }
import ./game { Game }
import ./report

pub fn print(text: Str) {
  claim if succeeds { io.printed() == text.bytes }

  io.with_stdout(add => add(text)) catch e {
    fail Failure { reason: :write_failed, message: "the output is incomplete: {e.reason}" }
  }
}

pub fn print_report(game: Game) {
  claim if succeeds {
    (any print(text) returned _ { text == report.unused_report(game.levels, game.catalog) })
      and any print(text) returned _ { text == report.unresolved_report(game.levels, game.catalog) }
  }

  for named in game.levels { print(report.storage(named)) }
  print(report.unused_tiles(game.levels, game.catalog))
  print(report.unresolved_cells(game.levels, game.catalog))
}
