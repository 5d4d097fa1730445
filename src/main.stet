// The command line. README.md describes each command.

import cli
import io
import ./files
import ./layers_text
import ./level_file
import ./sets_text

// Stores layered tile maps in binary, and renumbers their cells when the tile sets change.
type Command =
  | build(Build)           // make a level file from the text of its tile sets and its layers
  | show(Show)             // print a level's layers as text
  | sets(level: cli.File)  // print a level's tile sets as text

data Build {
  sets: cli.File,
  layers: cli.File,
  out: cli.File,  // the level file to write
}

data Show {
  level: cli.File,
  numbers: Bool,  // print packed numbers in place of names
}

Command is cli.Cli
Build is cli.Cli { sets as "SETS", layers as "LAYERS", out as "-o --out FILE" }
Show is cli.Cli { level as "LEVEL" }

fn build(options: Build) {
  catalog = files.parse_text(options.sets, text => sets_text.parse(text))
  level = files.parse_text(options.layers, text => layers_text.parse(text, catalog))
  files.save_level(level, options.out, [options.sets, options.layers])
  for layer in level.layers {
    form = level_file.smaller_form(layer, level.grid)
    files.print("layer {layer.name}: {form}, {form.size(layer, level.grid)} bytes\n")
  }
}

fn show(options: Show) {
  level = files.load_level(options.level)
  catalog = files.catalog_of(level, options.level)
  files.print(layers_text.format(level, catalog, if options.numbers { :numbers } else { :names }))
}

fn show_sets(file: cli.File) {
  files.print(sets_text.format(files.catalog_of(files.load_level(file), file)))
}

fn run(command: Command) {
  match command {
    :build(options) => build(options)
    :show(options) => show(options)
    :sets(level) => show_sets(level)
  }
}

fn main() -> u8 {
  command = cli.read<Command>("rebaser") catch e { return cli.report(e) }
  run(command) catch failure {
    io.print_error(failure.message)
    return failure.reason.exit_code
  }

  0
}
