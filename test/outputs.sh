#!/bin/sh
# Checks that the built program, $PROGRAM, never mixes a level with the report about it, or writes
# one over a file that holds something else.
set -eu
cp -R "$(dirname "$0")/../demo" game

# Saves the exit code in a file, so that it can be read after a pipe.
build() {
  code=0
  "$PROGRAM" build game/sets.txt game/cave.txt -o "$1" 2> /dev/null || code=$?
  echo "$code" > code
}

exited() { [ "$(cat code)" = "$1" ] || { echo "$2 exited with $(cat code)"; exit 1; }; }

# However --out leads to where the report goes, the build is refused and nothing is written.
ln -s /dev/stdout to-stdout
ln -s printed to-printed
for out in /dev/stdout /dev/fd/1 to-stdout printed to-printed; do
  build "$out" > printed
  exited 2 "-o $out > printed"
  [ ! -s printed ]
done

for out in /dev/stdout /dev/fd/1 to-stdout; do
  build "$out" | cat > printed
  exited 2 "-o $out | cat"
  [ ! -s printed ]
done

# Otherwise each arrives whole.
build cave.lvl > printed
exited 0 "-o cave.lvl"
grep -qx 'unresolved cells: 1' printed
"$PROGRAM" show cave.lvl > /dev/null

# Both may be thrown away, to check the sources.
build /dev/null > /dev/null
exited 0 "-o /dev/null"

# However --out leads to a file that isn't a level, that's kept and there's no report.
cp game/changes.txt list
ln -s list soft
ln -s soft softer
ln list hard
for out in list soft softer hard game/../list /dev/fd/3; do
  build "$out" > printed 3>> list
  exited 3 "-o $out"
  [ ! -s printed ]
  cmp list game/changes.txt
done

# If it also receives the report, that refusal comes first.
build list >> list
exited 2 "-o list >> list"
cmp list game/changes.txt

# A link to a level, an empty file or a new one is followed, and stays a link.
printf 'TLVL\001cut short' > damaged
: > empty
for target in damaged empty new; do
  ln -s "$target" "to-$target"
  build "to-$target" > printed
  exited 0 "-o to-$target"
  [ -L "to-$target" ]
  cmp "$target" cave.lvl
done

# A named pipe can't be saved to, and what's waiting in it isn't read.
mkfifo pipe
exec 3<> pipe
echo waiting >&3
build pipe > printed
exited 3 "-o pipe"
echo end >&3
read -r line <&3
[ "$line" = waiting ]
