#!/bin/sh
# Tries slips with real files, links and streams on the built program.
set -eu
. "$(dirname "$0")/helpers.sh"

printf 'It was the best of times.' > book
name_the_ledger

# The copy and the report can't share a file or a pipe, by any name. One would spoil the other.
: > report
ln report report-twin
ln -s report report-link
report_names='/dev/stdout /dev/fd/1 report report-twin report-link'
for out in $report_names; do
  run book --out "$out" > report 2> errors
  expect_refusal '--out is standard output, where the report goes'
done

for out in /dev/stdout /dev/fd/1; do
  run book --out "$out" 2> errors | cat > report
  expect_refusal '--out is standard output, where the report goes'
done

# Both may be thrown away.
"$PROGRAM" book --out /dev/null > /dev/null

# Nor can the ledger share a file with the report.
for ledger in $report_names; do
  run book --ledger "$ledger" > report 2> errors
  expect_refusal '--ledger is standard output, where the report goes'
done

# It can't be the copy, even before it exists.
for one in $ledger_names; do
  for other in $ledger_names; do
    run book --ledger "$one" --out "$other" > report 2> errors
    expect_refusal '--ledger is the same file as --out'
  done
done
[ ! -e ledger ]

# Once it exists, it can't be the copy or the recording, even by a hard link.
"$PROGRAM" book --ledger folder/link > report
ln ledger twin
for name in $ledger_names twin; do
  run book --ledger ledger --out "$name" > report 2> errors
  expect_refusal '--ledger is the same file as --out'
  run "$name" --ledger ledger > report 2> errors
  expect_refusal '--ledger is the recording itself'
done
run /dev/stdin --ledger ledger < ledger > report 2> errors
expect_refusal '--ledger is the recording itself'
[ "$(cat ledger)" = 'branches 4' ]

# A recording with no name of its own is no clash, and nor is a copy that's thrown away.
cat book | "$PROGRAM" /dev/stdin --ledger ledger --out /dev/null > report
cat book | "$PROGRAM" /dev/fd/3 --ledger ledger 3<&0 > report
cp book gone
{ rm gone; "$PROGRAM" /dev/stdin --ledger ledger > report; } < gone

# A ledger isn't saved over, by any name.
printf 'branches 4\ndispute 1-2\n' > ledger
cp ledger findings
ln -f ledger twin
for out in ledger "$PWD/ledger" here/ledger twin link /dev/fd/3 /dev/stdin; do
  run book --out "$out" < ledger 3>> ledger > report 2> errors
  expect_refusal 'looks like a ledger'
  cmp findings "$out" < ledger 3< ledger
done

# The report isn't added to the master. If the shell has emptied that, the good copy stays.
cp book master
cp book copy
: > report
run master >> master 2> errors
expect_refusal 'where the report goes'
cmp book master
run master --out copy > master 2> errors
expect_refusal 'where the report goes'
cmp book copy
[ ! -s master ]

# Whatever a run's files are called, one that takes the report has no other use.
cp book master
ln master master-twin
ln -s master master-link
expect_untouched() {
  [ "$(cat code)" = 2 ] && cmp book master && cmp book copy && cmp findings ledger ||
    { echo "$1 exited with $(cat code)"; exit 1; }
}

for target in master master-twin master-link copy link; do
  for recording in master "$PWD/master" here/master master-twin master-link /dev/stdin /dev/fd/3; do
    set -- "$recording" --ledger ledger --out copy --liar 2
    run "$@" < master 3< master >> "$target" 2> errors
    expect_untouched "$recording >> $target"
    run "$@" < master 3< master 1<> "$target" 2> errors
    expect_untouched "$recording 1<> $target"
  done
done

run /dev/stdout >> master 2> errors
expect_untouched '/dev/stdout >> master'
cp book gone
{ rm gone; run /dev/fd/3 >&3 2> errors; cmp book /dev/fd/3; } 3<> gone
expect_untouched 'a recording with no name left'

# Nor does the refusal itself go into the master.
run master >> master 2>&1
expect_untouched 'master >> master 2>&1'

# A device keeps nothing, so it may be both.
"$PROGRAM" /dev/null > /dev/null

# A copy that has no place is refused before the run, however that would have ended.
mkdir shelf
mkfifo pipe
ln -s pipe pipe-link
ln -s nodir/x stray-link
for out in shelf pipe pipe-link /dev/stdin nodir/x nodir/ book/x stray-link; do
  for options in '--ledger ledger --resize 5' '--liar 0 --lie silent' '--liar 0 --chunk-size 6'; do
    : | run book $options --out "$out" > report 2> errors
    expect_refusal "\"$out\""
    cmp findings ledger
  done
done

# A report that can't be written leaves the ledger saved, and says so only if there is one.
run book --ledger ledger --resize 5 > /dev/full 2> errors
expect_refusal 'the disk is full; the ledger was saved'
printf 'branches 5\ndispute 1-2\n' | cmp - ledger
run book > /dev/full 2> errors
expect_refusal 'the disk is full'
[ "$(grep -c ledger errors)" = 0 ]
