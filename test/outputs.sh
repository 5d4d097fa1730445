#!/bin/sh
# Checks that the built program, $PROGRAM, never mixes a level with the report about it, or writes
# one over a file that holds something else.
set -eu
. "$(dirname "$0")/helpers.sh"
cp -R "$(dirname "$0")/../demo" game

# build_exits CODE OUT
build_exits() { exits "$1" build game/sets.txt game/cave.txt -o "$2"; }

# However --out leads to where the report goes, the build is refused and nothing is written.
ln -s /dev/stdout to-stdout
ln -s printed to-printed
for out in /dev/stdout /dev/fd/1 to-stdout printed to-printed; do
  build_exits 2 "$out" > printed
  [ ! -s printed ]
done

# Here the report goes to a pipe, which has to get nothing before the word that's echoed.
for out in /dev/stdout /dev/fd/1 to-stdout; do
  [ "$(build_exits 2 "$out" && echo end)" = end ]
done

# Otherwise each arrives whole.
build_exits 0 cave.lvl > printed
grep -qx 'unresolved cells: 1' printed
"$PROGRAM" show cave.lvl > /dev/null

# Both may be thrown away, to check the sources.
build_exits 0 /dev/null > /dev/null

# However --out leads to a file that isn't a level, that's kept and there's no report.
cp game/changes.txt list
ln -s list soft
ln -s soft softer
ln list hard
for out in list soft softer hard game/../list /dev/fd/3; do
  build_exits 3 "$out" > printed 3>> list
  [ ! -s printed ]
  cmp list game/changes.txt
done

# If it also receives the report, that refusal comes first.
build_exits 2 list >> list
cmp list game/changes.txt

# A link to a level, an empty file or a new one is followed, and stays a link.
printf 'TLVL\001cut short' > damaged
: > empty
for target in damaged empty new; do
  ln -s "$target" "to-$target"
  build_exits 0 "to-$target" > printed
  [ -L "to-$target" ]
  cmp "$target" cave.lvl
done

# A named pipe can't be saved to, and what's waiting in it isn't read.
mkfifo pipe
exec 3<> pipe
echo waiting >&3
build_exits 3 pipe > printed
echo end >&3
read -r line <&3
[ "$line" = waiting ]
