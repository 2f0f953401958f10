# Long broadcasts with disputes

This simulates the branches of a talking book library as they agree on a long recording, a chunk at
a time, while one of them may lie. Branch 0 is the source, and the others are its peers.

    stet build
    printf 'It was the best of times.' > tmp/book
    tmp/main tmp/book --chunk-size 6 --liar 2 --from-chunk 1 --out tmp/copy

prints

    recording: 25 bytes in 5 chunks
    rounds: 24 of at most 24
    inquiry in chunk 1: alarm from 1; dispute 1-2
    inquiry in chunk 2: alarm from 3; dispute 2-3
    disputes: 1-2, 2-3
    expelled: branch 2, for disputing more peers than could be lying
    bytes sent: 2,051
      parts: 223
      alarms: 506
      transcripts: 1,322
    honest branches: 0, 1, 3
    agreed contents: 25 bytes, the same as the source's recording
      sha256: 4bd90e39fc50b9ac0ba0ced173d7b4a4f1eb42dc67d71f30377d2e6081ed384c

There can be 4 to 200 branches (`--branches`). By default there are 4, with chunks of 65,536 bytes
and no liar. Branches and chunks count from 0. `--lie` chooses what the `--liar` does:

| Lie | What the liar does |
|-|-|
| `corrupt` (the default) | spoils the part for one peer, denies it, and moves on to the next peer |
| `grudge` | spoils the part for one peer, and leaves the others alone |
| `slander` | raises an alarm, and says that a peer's part never came (not for the source) |
| `false-alarm` | raises an alarm, with a transcript that shows nothing wrong |
| `two-faced` | raises an alarm to just one witness, and echoes other alarms falsely |
| `silent` | sends nothing |
| `random` | does whatever `--seed` says, even on closed links |

| Exit code | What it means |
|-|-|
| 0 | the agreed contents are the recording, byte for byte |
| 1 | the source was expelled before every chunk was agreed |
| 2 | an option is wrong, or a file can't be read or saved |
| 3 | every chunk was agreed, but a lying source made the contents differ from the recording |

With 1 or 3, nothing is saved, and a file that's already at `--out` stays as it was.

Each simulated branch keeps its own copy in memory, so 1 GB among 4 branches takes about 5 GB and 6
seconds. If memory runs out, the program exits with 102 or the system kills it.

An inquiry is costly, because every branch hears and judges every transcript. Its time grows with
the square of the number of branches, and with the cube once there are hundreds. With a liar among
200 branches, 25 bytes take 2 seconds and 1 MB takes 30. An inquiry also needs about 80 times the
chunk's size in memory among 4 branches, and more among more.

## How it works
1. **Exchange** (src/exchange.stet, two rounds). The source codes the chunk as one part for each
   peer, of which one is a check part. The peers relay their parts, and check that they fit together.
2. **Alarms** (src/agreement.stet, two rounds). Each branch tells three witnesses whether it saw a
   mismatch. They echo that to everyone, and the majority stands. With no alarm, the chunk is kept.
3. **Inquiry** (src/inquiry.stet, two rounds, only after an alarm). The branches agree on each
   other's transcripts in the same way. Two that conflict put their branches in dispute, and that
   link is never used again. A branch is expelled for a second dispute, for giving no valid
   transcript, or for an alarm or a lack of one that its own transcript contradicts. Unless the
   source is expelled, the chunk in its transcript is kept.

A dealt part of the wrong size isn't relayed, and a transcript that isn't valid isn't echoed. Each
counts as silence, though what the liar itself sent still counts in "bytes sent".

src/branch.stet puts these together as the rules of one branch, which know nothing of the simulator.
src/proofs/ says what's true of all the branches between rounds, and why each round keeps it true.

## What's proved
**Of a whole run,** for any recording, chunk size and number of branches, and one liar that sends
any bytes or none on each of its links in each round:
- Honest branches end with identical bytes, and the same disputes, expulsions and inquiries.
- If the source is honest, those bytes are its whole recording. If it lies, they still have the full
  length, unless it's expelled.
- No two honest branches are in dispute, and no honest branch is expelled.
- There are at most two inquiries, and none if nobody lies. The run takes at most four rounds for
  each chunk, and four more if there's a liar.
- No run reaches a branch's two panics, or fails the simulator's own checks.

These are about the loop that the command runs, with its encoded messages and its network. They're
stated in `Outcome.keeps_promises` in src/simulation.stet, and don't rest on any check at run time.

**Of the command,** which compares the agreed contents with the recording on every run:
- Apart from `--help`, it exits with 0 only if every honest branch holds the bytes that were read
  from the recording.
- It saves nothing but those bytes, and writes to a file in no other way.

**Of one branch,** whatever arrives:
- It sends nothing on a disputed link or to an expelled branch, and what arrives there makes no
  difference to it.
- It sends no part or transcript that holds more bytes or parts than a true one of that chunk can.
- It never takes back agreed bytes, a dispute, an expulsion or its grounds.

**Of single steps,** with one liar at most:
- Whatever happens to one part, the parts never decode to a wrong chunk. If it's only missing, they
  decode to the right one.
- Honest peers that see no mismatch read the same chunk, even if the source dealt whatever it liked,
  and even with a closed link.
- Honest branches decide alike on what each branch said, even with a closed link, and the liar can't
  change what an honest one said.
- A witness drops a transcript from an open link exactly when it has a shape that the rules couldn't
  have given its speaker.
- A branch is expelled exactly when an inquiry finds it in violation or it has a second dispute, and
  the grounds on record are the true ones. A violation is one that its own agreed alarm and
  transcript show.
- Once the branches agree that one of them raised an alarm, the inquiry finds a new dispute or a new
  violation. A liar's alarm may be outvoted first, and then nothing comes of it.
- The network delivers each message once, unchanged and under its sender's name. It counts each
  packet's bytes once, unless a branch sends it to itself.

**Where the proofs stop.** They're about calls that return. They don't rule out running out of
memory, a failed guard such as an index or an overflow, or a named lie that panics or hangs. The
prover lists one assumption, that four functions in the claim on `Branch.receive` return.
`receive` runs those same steps itself. The claim on sizes is about what a message holds, and not
its encoding or the total that's sent.

## What's tested or checked
The simulator still checks every run against the spec's promises, and panics if one is broken. The
tests expect those promises, and so that the run returns, of each lie above, of 4,000 seeded liars,
of generated and damaged messages, and of every combination from a small menu of lies among four
branches.

These are only tested: what each named lie does; that a message of the wrong kind, or one that can't
be read, counts as silence; that a misshapen part or transcript gives the same run as silence, but
for the liar's own bytes; that a missing part is a mismatch; the totals of bytes sent; the report,
including its words for each of the grounds; reading the recording; that a good run does exit with 0
and save to `--out`; and the rest of the command line, with its defaults, limits and exit codes.
