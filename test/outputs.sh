#!/bin/sh
# Checks that the built program, $PROGRAM, never mixes a level with the report about it.
set -eu
cp -R "$(dirname "$0")/../demo" game

build() { "$PROGRAM" build game/sets.txt game/cave.txt -o "$1"; }

code=0
build /dev/stdout > printed 2> /dev/null || code=$?
[ "$code" = 2 ] || { echo "build -o /dev/stdout exited with $code"; exit 1; }
[ ! -s printed ]
