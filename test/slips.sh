#!/bin/sh
# Tries slips with real files, links and streams on the built program, $PROGRAM. It runs in an empty
# folder.
set -eu

# Runs the program with the caller's streams, and keeps its exit code.
run() { "$PROGRAM" "$@" && echo 0 > code || echo $? > code; }

expect_refusal() {
  [ "$(cat code)" = 2 ] && [ ! -s report ] && grep -qF -- "$1" errors ||
    { echo "expected '$1', but it exited with $(cat code): $(cat errors)"; exit 1; }
}

printf 'It was the best of times.' > book
ln -s . here

# A ledger isn't saved over, by any name.
printf 'branches 4\ndispute 1-2\n' > ledger
cp ledger findings
ln ledger twin
ln -s ledger link
for out in ledger "$PWD/ledger" here/ledger twin link /dev/fd/3 /dev/stdin; do
  run book --out "$out" < ledger 3>> ledger > report 2> errors
  expect_refusal 'looks like a ledger'
  cmp findings "$out" < ledger 3< ledger
done

# The report isn't added to the master. If the shell has emptied that, the good copy stays.
cp book master
cp book copy
: > report
run master >> master 2> errors
expect_refusal 'where the report goes'
cmp book master
run master --out copy > master 2> errors
expect_refusal 'where the report goes'
cmp book copy
[ ! -s master ]
