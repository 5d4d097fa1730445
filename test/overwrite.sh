#!/bin/sh
# Checks on a real disk that the built program, $PROGRAM, deletes only old levels with --overwrite.
set -eu
cp -R "$(dirname "$0")/../demo" demo
"$PROGRAM" build demo/sets.txt demo/hill.txt -o hill.lvl > /dev/null
"$PROGRAM" build demo/sets.txt demo/cave.txt -o cave.lvl > /dev/null
"$PROGRAM" rebase demo/changes.txt hill.lvl cave.lvl -o game --overwrite > /dev/null
cp -R game original

# Takes the exit code, some words of the message, and the rebase's operands.
refused() {
  expected=$1 words=$2
  shift 2
  code=0
  "$PROGRAM" rebase "$@" --overwrite 2> message || code=$?
  [ "$code" = "$expected" ] && grep -qF "$words" message || { cat message >&2; exit 1; }
}

# Each of these is named, and is still there afterward.
for make in 'mkdir' 'mkfifo' 'ln -s hill.lvl' 'ln -s ../cave.lvl' 'ln demo/sets.txt'; do
  $make game/.odd
  refused 3 game/.odd demo/changes.txt cave.lvl -o game > printed
  [ ! -s printed ]
  rm -r game/.odd
done

ln -s game link
refused 3 'already exists' demo/changes.txt cave.lvl -o link
refused 3 'already exists' demo/changes.txt cave.lvl -o link/
(cd game && "$PROGRAM" rebase ../demo/changes.txt ../cave.lvl -o . --overwrite 2> /dev/null) ||
  [ $? = 3 ]

# An input in the folder is kept, however it's reached, and so is the report.
refused 2 'one of the inputs' /dev/null link/cave.lvl -o game
refused 2 'one of the inputs' /dev/null /dev/stdin -o game < game/cave.lvl
refused 2 'the report' demo/changes.txt cave.lvl -o game > game/report.lvl
rm game/report.lvl
refused 3 game/report.txt demo/changes.txt cave.lvl -o game > game/report.txt
"$PROGRAM" rebase demo/changes.txt cave.lvl -o game --overwrite 2> message | sort > game/report.txt
grep -qF game/report.txt message
rm game/report.txt
diff -r original game

# A pipe or a deleted file is in no folder.
cat demo/changes.txt | "$PROGRAM" rebase /dev/fd/3 cave.lvl -o game --overwrite 3<&0 > /dev/null
cp demo/changes.txt deleted
{ rm deleted; "$PROGRAM" rebase /dev/fd/3 cave.lvl -o game --overwrite > /dev/null; } 3< deleted

# An old level may have any name, and the report may go to a pipe.
cp hill.lvl "game/$(printf 'not\377utf8\nlevel')"
"$PROGRAM" rebase demo/changes.txt cave.lvl -o game --overwrite | cat > printed
[ "$(ls -A game)" = cave.lvl ]
mv game overwritten
"$PROGRAM" rebase demo/changes.txt cave.lvl -o game | diff - printed
diff -r game overwritten

# FOLDER may have a name of any length, though that of its hidden folder can't then include it.
for size in 238 239 255; do
  long=$(printf "%0${size}d" 0)
  for _ in new old; do
    "$PROGRAM" rebase demo/changes.txt cave.lvl -o "$long" --overwrite > /dev/null
  done
  diff -r game "$long"
done

# Another program saves a file at a different moment in each run, by its path or from inside FOLDER.
mkdir many
for n in $(seq 120); do cp cave.lvl many/$n.lvl; done
"$PROGRAM" rebase demo/changes.txt many/* -o updated > /dev/null
for delay in $(seq 0 39); do
  rm -r game
  cp -R many game
  notes=$([ $((delay % 2)) = 0 ] && echo "$PWD/game/notes.txt" || echo notes.txt)
  (cd game && sleep "$(printf 0.%03d $((delay * 2)))" && echo notes > "$notes") 2> /dev/null &
  code=0
  "$PROGRAM" rebase demo/changes.txt many/* -o game --overwrite > /dev/null 2>&1 || code=$?
  if wait $!; then [ "$(cat game/notes.txt)" = notes ]; fi
  case $code in
    0) diff -r -x notes.txt updated game ;;
    3) diff -r -x notes.txt many game && [ -f game/notes.txt ] ;;
    *) exit 1 ;;
  esac || exit 1
done

# No run left its hidden folder behind.
[ -z "$(ls -A | grep '^\.' || true)" ]
