#!/bin/sh
# Sends recordings of a real size through the built program, $PROGRAM. It runs in an empty folder.
set -eu

expect_text() {
  grep -qF -- "$1" report || { echo "expected '$1' in: $(cat report)"; exit 1; }
}

# About two hours of speech, at 128 kbit/s. Its last chunk is short.
head -c 120000001 /dev/urandom > book
"$PROGRAM" book --liar 2 --from-chunk 900 --out copy > report
cmp book copy
expect_text 'disputes: 1-2, 2-3'
expect_text 'expelled: branch 2'
expect_text "sha256: $(sha256sum < book | cut -d ' ' -f 1)"

# Many branches, with a recording that comes through a pipe.
head -c 500000 book > chapter
cat chapter | "$PROGRAM" /dev/stdin --branches 40 --liar 0 --lie grudge --out copy > report
cmp chapter copy
expect_text 'disputes: 0-1'
expect_text 'expelled: none'

# The most branches that are allowed, with a source that spoils the recording.
printf 'It was the best of times.' > line
code=0
"$PROGRAM" line --branches 200 --chunk-size 6 --liar 0 --out copy > report || code=$?
[ "$code" = 3 ] || { echo "a spoiled recording exited with $code"; exit 1; }
cmp chapter copy

# A named pipe's time changes as it's written to, which is no reason to refuse it.
mkfifo pipe
{ head -c 1000 chapter; sleep 0.2; tail -c +1001 chapter; } > pipe &
"$PROGRAM" pipe --out piped > report
wait
cmp chapter piped

# The copy and the report can't share a file or a pipe, by any name. One would spoil the other.
expect_refusal() {
  [ "$(cat code)" = 2 ] && [ ! -s shared ] && grep -qF 'where the report goes' errors ||
    { echo "$1 wasn't refused: it exited with $(cat code)"; exit 1; }
}

send_to() { "$PROGRAM" chapter --out "$1" 2> errors && echo 0 > code || echo $? > code; }

: > shared
ln shared hard-link
ln -s shared soft-link
for out in /dev/stdout /dev/fd/1 shared hard-link soft-link; do
  send_to "$out" > shared
  expect_refusal "--out $out"
done

for out in /dev/stdout /dev/fd/1; do
  send_to "$out" | cat > shared
  expect_refusal "--out $out"
done

# Both may be thrown away.
"$PROGRAM" chapter --out /dev/null > /dev/null

# Nor can the ledger share a file with the report, the recording or the copy.
for ledger in /dev/stdout /dev/fd/1 shared hard-link soft-link; do
  "$PROGRAM" line --ledger "$ledger" > shared 2> errors && echo 0 > code || echo $? > code
  expect_refusal "--ledger $ledger"
done

expect_clash() {
  code=0
  "$PROGRAM" "$@" > report 2> errors || code=$?
  [ "$code" = 2 ] && [ ! -s report ] && grep -qF -- '--ledger is the' errors ||
    { echo "$* exited with $code: $(cat errors)"; exit 1; }
}

mkdir folder
ln -s . here
ln -s ledger link
ln -s ../link folder/link
names="ledger $PWD/ledger folder/../ledger here/ledger link folder/link"
for one in $names; do
  for other in $names; do expect_clash line --ledger "$one" --out "$other"; done
done
[ ! -e ledger ]

"$PROGRAM" line --ledger folder/link > report
ln ledger twin
for name in $names twin; do
  expect_clash line --ledger ledger --out "$name"
  expect_clash "$name" --ledger ledger
done
expect_clash /dev/stdin --ledger ledger < ledger
[ "$(cat ledger)" = 'branches 4' ]

# A recording with no name of its own is no clash, and nor is a copy that's thrown away.
cat line | "$PROGRAM" /dev/stdin --ledger ledger --out /dev/null > report
cat line | "$PROGRAM" /dev/fd/3 --ledger ledger 3<&0 > report
cp line gone
{ rm gone; "$PROGRAM" /dev/stdin --ledger ledger > report; } < gone

# Twelve runs at once, by different names for one ledger, hold just two inquiries between them.
rm ledger
for source in 0 1; do
  run=0
  for name in $names; do
    run=$((run + 1))
    "$PROGRAM" chapter --ledger "$name" --source "$source" --liar 2 --chunk-size 500000 \
      > "report-$source-$run" &
  done
done
wait
[ "$(cat report-* | grep -c 'the same as the source')" = 12 ]
[ "$(cat report-* | grep -c '^inquiry')" = 2 ]
[ "$(cat report-* | grep -c 'known before: nothing')" = 1 ]
[ "$(grep -c '^dispute' ledger)" = 2 ]
[ "$(tail -n 1 ledger)" = 'expelled 2 disputes' ]

# The longest ledger that there can be, and the last branch as the source.
{ echo 'branches 200'; seq -f 'dispute 0-%g' 199; echo 'expelled 0 disputes'; } > longest
cp longest ledger
"$PROGRAM" chapter --ledger ledger --source 199 --liar 0 --out last > report
cmp chapter last
cmp longest ledger

# It can't lose a branch, since each is in a dispute.
code=0
"$PROGRAM" line --ledger ledger --source 1 --resize 199 > report 2> errors || code=$?
[ "$code" = 2 ] && [ ! -s report ] && grep -qF 'closing branch 199' errors ||
  { echo "closing a disputed branch exited with $code: $(cat errors)"; exit 1; }
cmp longest ledger

# From the fewest branches to the most, and back.
printf 'branches 4\ndispute 1-2\n' > ledger
"$PROGRAM" chapter --ledger ledger --resize 200 --source 199 --out grown > report
cmp chapter grown
expect_text 'resized: from 4 to 200 branches'
"$PROGRAM" chapter --ledger ledger --resize 4 --liar 2 > report
expect_text 'resized: from 200 to 4 branches'
printf 'branches 4\ndispute 1-2\ndispute 2-3\nexpelled 2 disputes\n' | cmp - ledger
