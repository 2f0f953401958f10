#!/bin/sh
# Sends recordings of a real size through the built program, among as many branches as it allows.
set -eu
. "$(dirname "$0")/helpers.sh"

expect_text() {
  grep -qF -- "$1" report || { echo "expected '$1' in: $(cat report)"; exit 1; }
}

# About two hours of speech, at 128 kbit/s. Its last chunk is short.
head -c 120000001 /dev/urandom > book
"$PROGRAM" book --liar 2 --from-chunk 900 --out copy > report
cmp book copy
expect_text 'disputes: 1-2, 2-3'
expect_text 'expelled: branch 2'
expect_text "sha256: $(sha256sum < book | cut -d ' ' -f 1)"

# Many branches, with a recording that comes through a pipe.
head -c 500000 book > chapter
cat chapter | "$PROGRAM" /dev/stdin --branches 40 --liar 0 --lie grudge --out copy > report
cmp chapter copy
expect_text 'disputes: 0-1'
expect_text 'expelled: none'

# The most branches that are allowed, with a source that spoils the recording.
printf 'It was the best of times.' > line
run line --branches 200 --chunk-size 6 --liar 0 --out copy > report
[ "$(cat code)" = 3 ] || { echo "a spoiled recording exited with $(cat code)"; exit 1; }
cmp chapter copy

# A named pipe's time changes as it's written to, which is no reason to refuse it.
mkfifo pipe
{ head -c 1000 chapter; sleep 0.2; tail -c +1001 chapter; } > pipe &
"$PROGRAM" pipe --out piped > report
wait
cmp chapter piped

# The longest ledger that there can be, and the last branch as the source.
{ echo 'branches 200'; seq -f 'dispute 0-%g' 199; echo 'expelled 0 disputes'; } > longest
cp longest ledger
"$PROGRAM" chapter --ledger ledger --source 199 --liar 0 --out last > report
cmp chapter last
cmp longest ledger

# It can't lose a branch, since each is in a dispute.
run line --ledger ledger --source 1 --resize 199 > report 2> errors
expect_refusal 'closing branch 199'
cmp longest ledger

# From the fewest branches to the most, and back.
printf 'branches 4\ndispute 1-2\n' > ledger
"$PROGRAM" chapter --ledger ledger --resize 200 --source 199 --out grown > report
cmp chapter grown
expect_text 'resized: from 4 to 200 branches'
"$PROGRAM" chapter --ledger ledger --resize 4 --liar 2 > report
expect_text 'resized: from 200 to 4 branches'
printf 'branches 4\ndispute 1-2\ndispute 2-3\nexpelled 2 disputes\n' | cmp - ledger
