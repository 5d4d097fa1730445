#!/bin/sh
# Checks that the built program, $PROGRAM, never mixes a level with the report about it.
set -eu
cp -R "$(dirname "$0")/../demo" game

# Saves the exit code in a file, so that it can be read after a pipe.
build() {
  code=0
  "$PROGRAM" build game/sets.txt game/cave.txt -o "$1" 2> /dev/null || code=$?
  echo "$code" > code
}

exited() { [ "$(cat code)" = "$1" ] || { echo "$2 exited with $(cat code)"; exit 1; }; }

# However --out leads to where the report goes, the build is refused and nothing is written.
ln -s /dev/stdout to-stdout
ln -s printed to-printed
for out in /dev/stdout /dev/fd/1 to-stdout printed to-printed; do
  build "$out" > printed
  exited 2 "-o $out > printed"
  [ ! -s printed ]
done

for out in /dev/stdout /dev/fd/1 to-stdout; do
  build "$out" | cat > printed
  exited 2 "-o $out | cat"
  [ ! -s printed ]
done

# Otherwise each arrives whole.
build cave.lvl > printed
exited 0 "-o cave.lvl"
grep -qx 'unresolved cells: 1' printed
"$PROGRAM" show cave.lvl > /dev/null

# Both may be thrown away, to check the sources.
build /dev/null > /dev/null
exited 0 "-o /dev/null"
