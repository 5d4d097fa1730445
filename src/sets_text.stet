// The text that lists a game's tile sets, in the order that numbers their tiles:
//
//     terrain: grass dirt water
//       ramp cliff
//     props: torch chest

import ./lines { Mistake, each_line }
import ./tiles { Catalog, TileSet }

const tiles_per_line = 8

pub fn parse(text: Str) -> Catalog {
  var sets = List<TileSet>()

  // The last line that has each set's name and each tile's, to say where one was repeated.
  var set_lines = Map<Text, Int>(), tile_lines = Map<Text, Int>(), last_line = 1
  each_line(text, line => {
    last_line = line.number
    for index, word in line.words {
      if word.strip_suffix(":") is some(name) {
        if index > 0 {
          fail line.mistake(
            "`{word}` isn't first on its line: a set's name is one word that starts a line"
          )
        }

        sets.push(TileSet { name: line.name(name), tiles: [] })
        set_lines[name] = line.number
      } else {
        if sets.is_empty() {
          fail line.mistake("expected a set's name first, as in `terrain:`")
        }

        sets[sets.size - 1].tiles.push(line.name(word))
        tile_lines[word] = line.number
      }
    }
  })

  Catalog(sets) catch problem {
    line = match problem {
      :repeated_set(name) => set_lines[name]
      :repeated_tile(name) => tile_lines[name]
      :too_many_tiles => last_line
    }

    fail Mistake { line, message: problem.message() }
  }
}

// Returns text that `parse` reads, with the tiles' numbers in comments.
pub fn format(catalog: Catalog) -> Text {
  var text = "", next_number = 1
  for set in catalog.sets {
    text.add("{set.name}:\n")
    for names in set.tiles.chunks(tiles_per_line) {
      last_number = next_number + names.size - 1
      numbers = if names.size == 1 { "{next_number}" } else { "{next_number}-{last_number}" }
      text.add("  {names.join(" ")}  # {numbers}\n")
      next_number += names.size
    }
  }

  text
}
