#!/bin/sh
# Twelve runs at once, by different names for one ledger, hold just two inquiries between them.
set -eu
. "$(dirname "$0")/helpers.sh"

head -c 500000 /dev/urandom > chapter
name_the_ledger
for source in 0 1; do
  turn=0
  for name in $ledger_names; do
    turn=$((turn + 1))
    "$PROGRAM" chapter --ledger "$name" --source "$source" --liar 2 --chunk-size 500000 \
      > "report-$source-$turn" &
  done
done
wait
[ "$(cat report-* | grep -c 'the same as the source')" = 12 ]
[ "$(cat report-* | grep -c '^inquiry')" = 2 ]
[ "$(cat report-* | grep -c 'known before: nothing')" = 1 ]
[ "$(grep -c '^dispute' ledger)" = 2 ]
[ "$(tail -n 1 ledger)" = 'expelled 2 disputes' ]
