#!/bin/sh
# Tries slips with real files, links and streams on the built program, $PROGRAM. It runs in an empty
# folder.
set -eu

# Runs the program with the caller's streams, and keeps its exit code.
run() { "$PROGRAM" "$@" && echo 0 > code || echo $? > code; }

expect_refusal() {
  [ "$(cat code)" = 2 ] && [ ! -s report ] && grep -qF -- "$1" errors ||
    { echo "expected '$1', but it exited with $(cat code): $(cat errors)"; exit 1; }
}

printf 'It was the best of times.' > book
ln -s . here

# A ledger isn't saved over, by any name.
printf 'branches 4\ndispute 1-2\n' > ledger
cp ledger findings
ln ledger twin
ln -s ledger link
for out in ledger "$PWD/ledger" here/ledger twin link /dev/fd/3 /dev/stdin; do
  run book --out "$out" < ledger 3>> ledger > report 2> errors
  expect_refusal 'looks like a ledger'
  cmp findings "$out" < ledger 3< ledger
done

# The report isn't added to the master. If the shell has emptied that, the good copy stays.
cp book master
cp book copy
: > report
run master >> master 2> errors
expect_refusal 'where the report goes'
cmp book master
run master --out copy > master 2> errors
expect_refusal 'where the report goes'
cmp book copy
[ ! -s master ]

# Whatever a run's files are called, one that takes the report has no other use.
cp book master
ln master master-twin
ln -s master master-link
expect_untouched() {
  [ "$(cat code)" = 2 ] && cmp book master && cmp book copy && cmp findings ledger ||
    { echo "$1 exited with $(cat code)"; exit 1; }
}

for target in master master-twin master-link copy link; do
  for recording in master "$PWD/master" here/master master-twin master-link /dev/stdin /dev/fd/3; do
    set -- "$recording" --ledger ledger --out copy --liar 2
    run "$@" < master 3< master >> "$target" 2> errors
    expect_untouched "$recording >> $target"
    run "$@" < master 3< master 1<> "$target" 2> errors
    expect_untouched "$recording 1<> $target"
  done
done

run /dev/stdout >> master 2> errors
expect_untouched '/dev/stdout >> master'
cp book gone
{ rm gone; run /dev/fd/3 >&3 2> errors; cmp book /dev/fd/3; } 3<> gone
expect_untouched 'a recording with no name left'

# Nor does the refusal itself go into the master.
run master >> master 2>&1
expect_untouched 'master >> master 2>&1'

# A device keeps nothing, so it may be both.
"$PROGRAM" /dev/null > /dev/null

# A copy that has no place is refused before the run, however that would have ended.
mkdir shelf
mkfifo pipe
ln -s pipe pipe-link
ln -s nodir/x stray-link
for out in shelf pipe pipe-link /dev/stdin nodir/x nodir/ book/x stray-link; do
  for options in '--ledger ledger --resize 5' '--liar 0 --lie silent' '--liar 0 --chunk-size 6'; do
    : | run book $options --out "$out" > report 2> errors
    expect_refusal "\"$out\""
    cmp findings ledger
  done
done

# A report that can't be written leaves the ledger saved, and says so only if there is one.
run book --ledger ledger --resize 5 > /dev/full 2> errors
expect_refusal 'the disk is full; the ledger was saved'
printf 'branches 5\ndispute 1-2\n' | cmp - ledger
run book > /dev/full 2> errors
expect_refusal 'the disk is full'
[ "$(grep -c ledger errors)" = 0 ]
