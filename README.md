# Long broadcasts with disputes

The branches of a talking book library need identical copies of each master recording, even if one
branch lies about what it has sent or received. Full agreement on every byte would cost too much. So
they make a cheap check on each chunk, hold an inquiry only after a mismatch, and remember who
disputes whom. This program simulates that on one machine. It reports the disputes, the bytes that
were sent and the contents that were agreed.

## Sending a recording
One branch is the source, which sends the recording, and the others are its peers. Run these
commands from the top of the project. They send a short recording among four branches, of which
branch 2 starts to lie in the second chunk.

    stet build
    printf 'It was the best of times.' > tmp/book
    tmp/main tmp/book --chunk-size 6 --liar 2 --from-chunk 1 --out tmp/copy

The liar is found out and expelled, the agreed recording is saved as tmp/copy, and this is printed:

    recording: 25 bytes in 5 chunks
    rounds: 24 of at most 24
    inquiry in chunk 1: alarm from 1; dispute 1-2
    inquiry in chunk 2: alarm from 3; dispute 2-3
    disputes: 1-2, 2-3
    expelled: branch 2, for disputing more peers than could be lying
    bytes sent: 2,051
      parts: 223
      alarms: 506
      transcripts: 1,322
    honest branches: 0, 1, 3
    agreed contents: 25 bytes, the same as the source's recording
      sha256: 4bd90e39fc50b9ac0ba0ced173d7b4a4f1eb42dc67d71f30377d2e6081ed384c

There can be 4 to 200 branches (`--branches`). By default there are 4, with chunks of 65,536 bytes
and no liar. Branches and chunks count from 0. `--source` chooses the branch that sends, 0 by
default. Its peers follow it round the ring (3, 0, 1 for source 2 of four), and that's the order in
which parts are dealt and victims picked. `tmp/main --help` lists all the options, and `--lie`
chooses what the `--liar` does:

| Lie | What the liar does |
|-|-|
| `corrupt` (the default) | spoils the part for one peer, denies it, and moves on to the next peer |
| `grudge` | spoils the part for one peer, and leaves the others alone |
| `slander` | raises an alarm, and says that a peer's part never came (not for the source) |
| `false-alarm` | raises an alarm, with a transcript that shows nothing wrong |
| `two-faced` | raises an alarm to just one witness, and echoes other alarms falsely |
| `silent` | sends nothing |
| `random` | does whatever `--seed` says, even on closed links |

| Exit code | What it means |
|-|-|
| 0 | the agreed contents are the recording, byte for byte |
| 1 | the source was expelled before every chunk was agreed |
| 2 | an option is wrong, the ledger is refused, or a file can't be read or saved |
| 3 | every chunk was agreed, but a lying source made the contents differ from the recording |
| 141 | the report's reader had gone, as after `\| head`; the ledger and the copy are saved by then |

With 1 or 3, no copy is saved, and a file that's already at `--out` stays as it was.

## A series of books
`--ledger` keeps disputes and expulsions from one run to the next, so a liar can force just two
inquiries in all. Here are three books on one ledger, with part of each report:

    $ tmp/main tmp/book --ledger tmp/ledger --liar 2
    known before: nothing
    inquiry in chunk 0: alarm from 1; dispute 1-2
    bytes sent: 2,385

    $ tmp/main tmp/book --ledger tmp/ledger --liar 2 --chunk-size 6
    known before: dispute 1-2
    inquiry in chunk 0: alarm from 3; dispute 2-3
    expelled: branch 2, for disputing more peers than could be lying
    bytes sent: 1,069

    $ tmp/main tmp/book --ledger tmp/ledger --source 3
    source: branch 3
    known before: dispute 1-2; dispute 2-3; expelled 2
    bytes sent: 134
    honest branches: 0, 1, 3

    $ cat tmp/ledger
    branches 4
    dispute 1-2
    dispute 2-3
    expelled 2 disputes

Disputes are in the order found, and any expulsion comes last. Its grounds are `disputes`,
`no-transcript`, `false-alarm` or `hidden-mismatch`. If there's no ledger yet, nothing is known.
`--branches` defaults to the ledger's number. The report's `disputes:` and `expelled:` lines give
old findings and then new, while its inquiries, rounds and bytes are this run's alone.

A run that ends with 0, 1 or 3 saves the ledger, before `--out` and the report. If it can't, it
exits with 2 and writes neither. If the copy or the report then fails, as on a full disk or for lack
of permission, it exits with 2 and the message adds "the ledger was saved". A run that's killed
leaves the old ledger or the new one.

Runs on one ledger take turns. One that has waited 10 seconds prints
`broadcast: waiting for another run on this ledger` once, on standard error, and goes on waiting for
as long as it takes.

These are refused with exit code 2, and change nothing:
- a ledger that's empty, isn't in that form, repeats a dispute or names a branch that doesn't exist
- a ledger whose last line has no newline, since it may be cut short. A cut between lines can't be
  seen, and the findings after it are lost
- a ledger that one liar couldn't have left
- a `--branches` that differs from the ledger's
- a `--liar` that isn't in every dispute, or isn't the branch that was expelled
- an expelled source
- a ledger that's also the recording, `--out` or where the report goes, under any name

## Opening and closing branches
`--resize N` runs among N branches, from 4 to 200, and saves that number in the ledger for later
runs. Branches keep their numbers. New ones take the next numbers, and know what the others know.
With a smaller N, the highest-numbered ones have closed. To go on with the ledger above:

    $ tmp/main tmp/book --ledger tmp/ledger --resize 6
    known before: dispute 1-2; dispute 2-3; expelled 2
    resized: from 4 to 6 branches
    honest branches: 0, 1, 3, 4, 5

    $ tmp/main tmp/book --ledger tmp/ledger --resize 5
    known before: dispute 1-2; dispute 2-3; expelled 2
    resized: from 6 to 5 branches
    honest branches: 0, 1, 3, 4

    $ head -n 1 tmp/ledger
    branches 5

If N is already the ledger's number, or there's no ledger yet, it's the same as `--branches N`. The
old ledger is checked against its own number of branches. These are refused too:
- `--resize` without `--ledger`, or with `--branches`, even if their numbers are the same
- a `--source` or `--liar` that isn't less than N
- closing a branch that's in a dispute or was expelled

No finding is ever forgotten, so closing such a branch takes a new ledger.

## Slips with files
These are refused before the run, with or without `--ledger`. Each exits with 2, prints no report and
changes no file:
- An `--out` that's the recording itself, or the file or pipe that the report goes to.
- An `--out` that looks like a ledger, as after swapping the two names. That's a plain file, or a
  link to one, whose first line is `branches N`, with N from 4 to 200. So an old copy of a recording
  that begins with such a line has to be removed by hand. A file that can't be read isn't protected.
- A report that would go to the plain file that's the recording, under any name, as in
  `book >> book`. If errors go there too, as with `2>&1`, no message is printed, since it would spoil
  the recording. With `> book`, the shell has already emptied the master, but `--out` is left alone.
- An `--out` that's a folder or a pipe, or isn't in a folder that exists, even if the run would have
  saved no copy. `/dev/null` works.

## Limits
- A pipe that ends early is taken for the whole recording, and that can replace a good copy. The run
  can't tell that the writer died, so it exits with 0. Give the recording as a file where you can.
- Two hard links to a ledger become two ledgers once one is saved. Symbolic links stay one ledger.
- A lying source with one dispute can spoil every book and stay in, because its closed link uses up
  the check part. Each such run exits with 3, so send from another branch with `--source`.

Each simulated branch keeps its own copy in memory, so 1 GB among 4 branches takes about 5 GB and 6
seconds. If memory runs out, the program exits with 102 or the system kills it.

An inquiry is costly, because every branch hears and judges every transcript. Its time grows with
the square of the number of branches, and with the cube once there are hundreds. With a liar among
200 branches, 25 bytes take 2 seconds and 1 MB takes 30. An inquiry also needs about 80 times the
chunk's size in memory among 4 branches, and more among more.

## How it works
1. **Exchange** (src/exchange.stet, two rounds). The source codes the chunk as one part for each
   peer, of which one is a check part. The peers relay their parts, and check that they fit together.
2. **Alarms** (src/agreement.stet, two rounds). Each branch tells three witnesses whether it saw a
   mismatch. They echo that to everyone, and the majority stands. With no alarm, the chunk is kept.
3. **Inquiry** (src/inquiry.stet, two rounds, only after an alarm). The branches agree on each
   other's transcripts in the same way. Two that conflict put their branches in dispute, and that
   link is never used again. A branch is expelled for a second dispute, for giving no valid
   transcript, or for an alarm or a lack of one that its own transcript contradicts. Unless the
   source is expelled, the chunk in its transcript is kept.

A part that's due and doesn't come is a mismatch, even where it could be rebuilt. A message that
can't be read, or is of the wrong kind for its round, counts as silence. So does a dealt part of the
wrong size, which isn't relayed, and a transcript that isn't valid, which isn't echoed.

## What's proved
`stet prove` proves these for every input. There's at most one liar, which may send any bytes or
none on each of its links in each round.

**A whole run** keeps these promises, with any options and any ledger that the command accepts. They
are stated in `Outcome.keeps_promises` in src/simulation.stet, and rest on no check at run time.
- Honest branches end with identical bytes, and the same disputes, expulsions and inquiries.
- If the source is honest, those bytes are its whole recording. If it lies, they still have the full
  length, unless it's expelled.
- Every dispute involves the liar, and only the liar is expelled. No earlier finding is lost or
  changed, and if nobody lies, none is added.
- There are at most two inquiries, even over a series of runs that each start from the last one's
  findings. A run takes at most four rounds for each chunk, and four more if there's a liar.

**The branches** follow these rules:
- An honest branch sends nothing on a closed link, and what arrives there makes no difference to it.
  It sends no part or transcript that holds more than a true one can.
- A branch is expelled exactly when an inquiry finds it in violation or it has a second dispute. A
  violation is found only if the branch's own agreed alarm and transcript show it.
- Once the branches agree that an alarm was raised, the inquiry finds something new.

**The command** treats its files in these ways:
- Apart from `--help`, it exits with 0 only if every honest branch holds the bytes that it read from
  the recording. That's because it compares them on every run.
- Apart from the ledger, it saves nothing but those bytes, and only where it has looked for a ledger
  and seen none.
- The ledger that it saves is the honest branches' record, with every finding that it read from the
  old one. Only `--resize N` changes the number of branches, and then to N.
- The step that resizes a ledger fails exactly when a finding names a branch that would close.
- A ledger that doesn't end with a newline is never accepted.
- Once the ledger's save has succeeded, it exits with 2 only by the failure that says so.

The proofs are about calls that return. They don't rule out running out of memory, a crash on a bad
index or an overflow, or a `--lie` that crashes or hangs. They assume that four functions which a
branch runs in each exchange or inquiry do return. `stet prove --list-claims` lists every claim,
including those about the parity code, the agreement and the network.

## What's only tested
`stet test --scripts` runs the tests. They try each named lie, thousands of seeded liars and series
of books, damaged messages, and the command itself on simulated and real files. They show that those
runs return and keep their promises, which the simulator also checks on every run.

These things are tested, and not proved:
- **The rules.** The peers follow the source round the ring, and an inquiry finds every violation. A
  missing part is a mismatch, and a message that's unreadable, misshapen or of the wrong kind counts
  as silence.
- **The ledger.** Its text is read and written correctly, the right ledgers are refused, and the
  next run accepts a resized one. It's saved first, and is whole despite a kill or a power cut. Runs
  take turns on it, and one that waits says so.
- **Other files.** The recording is read correctly, and the ledger and the copy do get saved. Each
  slip above is refused, which includes recognizing a ledger at `--out`. A late failure has the
  right words, even if it's the last step of the ledger's own save that fails.
- **What you see.** Each named lie does what its row says, and the report is right, with its totals
  of bytes. A good run does exit with 0, and the options have their defaults, limits and exit codes.

## Finding your way in the code
SPEC.md is the brief, and NOTES.md has the rules that a change has to keep.

| Where | What's there |
|-|-|
| src/main.stet | the steps of a run, and what's proved of the command |
| src/command_line.stet | the options, and which of them go together |
| src/file_checks.stet, src/ledger_turn.stet | the parts of main that check the files, and take a turn on the ledger |
| src/ledger.stet, src/report.stet | the text of a ledger, and of the report |
| src/simulation.stet, src/network.stet | the loop that plays each round, and the links |
| src/liar.stet, src/mischief.stet | the named lies, and the random one |
| src/branch.stet | the rules of one branch, which join the three steps above and know nothing of the simulator |
| src/trust.stet, src/one_liar.stet | the record of findings, and whether one liar could have left it |
| src/proofs/ | what's true of all the branches between rounds, and why each round keeps it true |
| src/command/ | the tests of the whole command, by topic; a module's own tests are beside it |
| test/ | the scripts that try the built program with real sizes, slips with files, and turns |
