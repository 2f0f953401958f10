#!/bin/sh
# Sends recordings of a real size through the built program, $PROGRAM. It runs in an empty folder.
set -eu

expect_text() {
  grep -qF -- "$1" report || { echo "expected '$1' in: $(cat report)"; exit 1; }
}

# About two hours of speech, at 128 kbit/s. Its last chunk is short.
head -c 120000001 /dev/urandom > book
"$PROGRAM" book --liar 2 --from-chunk 900 --out copy > report
cmp book copy
expect_text 'disputes: 1-2, 2-3'
expect_text 'expelled: branch 2'
expect_text "sha256: $(sha256sum < book | cut -d ' ' -f 1)"

# Many branches, with a recording that comes through a pipe.
head -c 500000 book > chapter
cat chapter | "$PROGRAM" /dev/stdin --branches 40 --liar 0 --lie grudge --out copy > report
cmp chapter copy
expect_text 'disputes: 0-1'
expect_text 'expelled: none'

# A named pipe's time changes as it's written to, which is no reason to refuse it.
mkfifo pipe
{ head -c 1000 chapter; sleep 0.2; tail -c +1001 chapter; } > pipe &
"$PROGRAM" pipe --out piped > report
wait
cmp chapter piped

# A copy that's saved without complaint is the recording, and has none of the report in it.
if "$PROGRAM" chapter --out /dev/stdout > mixed; then cmp chapter mixed; fi
