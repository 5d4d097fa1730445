#!/bin/sh
# Runs each command of the built program, $PROGRAM, on a large game: 50,000 tiles, 2,000 changes, a
# dense level of 4 million cells, and a sparse one with the largest grid that the format allows.
set -eu
. "$(dirname "$0")/helpers.sh"

timed() {
  start=$(date +%s)
  "$PROGRAM" "$@" > out
  echo "$1 took $(( $(date +%s) - start )) s"
}

awk 'BEGIN { for (n = 0; n < 50000; n++) { if (n % 500 == 0) print "set" n ":"; print "t" n } }' > sets
awk 'BEGIN {
  print "size 2000 2000\nlayer ground"
  for (y = 0; y < 2000; y++) {
    printf "row"
    for (x = 0; x < 2000; x++) printf " t%d", (y * 2000 + x) % 50000
    print ""
  }
}' > dense
awk 'BEGIN {
  print "size 65535 65537\nlayer props"
  for (y = 65536; y >= 0; y--) print "at 65534", y, "t" y % 50000
}' > sparse

# A chain of 1,000 mirrored replacements, which leaves t0 as t1000 the right way round.
awk 'BEGIN {
  for (n = 0; n < 1000; n++) print "replace t" n, "with t" n + 1 ":h\nadd new" n, "before t" 49999 - n
}' > changes

timed build sets dense -o dense.lvl
grep -qF 'dense, 16000000 bytes' out
timed build sets sparse -o sparse.lvl
grep -qF 'sparse, 524300 bytes' out
timed rebase changes dense.lvl sparse.lvl -o new
timed report new/dense.lvl new/sparse.lvl
grep -qx 'unused tiles: 1000' out
timed sets new/dense.lvl
timed show new/dense.lvl
sed -n 4p out | grep -q '^row t1000  *t1000:h  *t1000 '
timed show new/sparse.lvl
grep -qx 'at 65534 65536 t15536' out

# A sync of levels of two ages. Every tile is renamed, by one chain of 100,000 lines that's out of
# order, and that leaves t0 as `last` the right way round.
awk 'BEGIN { print "all: last"; for (n = 0; n < 50000; n++) print "new" n }' > current
awk 'BEGIN {
  print "replace t99999 with last:h"
  for (at = 0; at < 99999; at++) { n = at * 7 % 99999; print "replace t" n, "with t" n + 1 ":h" }
}' > replacements
timed sync current dense.lvl new/sparse.lvl -o synced --replacements replacements
grep -qx 'synced/dense.lvl: 0 renumbered, 4000000 replaced' out
grep -qx 'synced/sparse.lvl: 0 renumbered, 65537 replaced' out
timed show synced/dense.lvl
sed -n 4p out | grep -q '^row last  *last:h  *last '
timed sync current synced/dense.lvl synced/sparse.lvl -o again --replacements replacements
diff -r synced again

# The same levels take the place of 10,000 stale ones.
mkdir crowded
awk 'BEGIN { for (n = 0; n < 10000; n++) { f = "crowded/" n; printf "TLVL\001" > f; close(f) } }'
timed sync current dense.lvl new/sparse.lvl -o crowded --replacements replacements --overwrite
diff -r synced crowded
timed rebase changes dense.lvl sparse.lvl -o crowded --overwrite
diff -r new crowded

# Without the replacements, each of the 50,000 tiles gets a line.
exits 1 sync current dense.lvl -o refused
[ "$(printf '%s\n' "$message" | grep -c 'needs a replacement, for 80 cells')" = 50000 ]
