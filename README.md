# Long broadcasts with disputes

This simulates the branches of a talking book library as they agree on a long recording, a chunk at
a time, while one of them may lie. Branch 0 is the source, and the others are its peers.

    stet build
    printf 'It was the best of times.' > tmp/book
    tmp/main tmp/book --chunk-size 6 --liar 2 --from-chunk 1 --out tmp/copy

prints

    recording: 25 bytes in 5 chunks
    rounds: 24 of at most 24
    inquiry in chunk 1: alarm from 1; dispute 1-2
    inquiry in chunk 2: alarm from 3; dispute 2-3
    disputes: 1-2, 2-3
    expelled: branch 2, for disputing more peers than could be lying
    bytes sent: 2,051
      parts: 223
      alarms: 506
      transcripts: 1,322
    honest branches: 0, 1, 3
    agreed contents: 25 bytes, the same as the source's recording
      sha256: 4bd90e39fc50b9ac0ba0ced173d7b4a4f1eb42dc67d71f30377d2e6081ed384c

By default there are 4 branches (`--branches`), chunks of 65,536 bytes and no liar. Branches and
chunks count from 0. `--lie` chooses what the `--liar` does:

| Lie | What the liar does |
|-|-|
| `corrupt` (the default) | spoils the part for one peer, denies it, and moves on to the next peer |
| `grudge` | spoils the part for one peer, and leaves the others alone |
| `slander` | raises an alarm, and says that a peer's part never came (not for the source) |
| `false-alarm` | raises an alarm, with a transcript that shows nothing wrong |
| `two-faced` | raises an alarm to just one witness, and echoes other alarms falsely |
| `silent` | sends nothing |
| `random` | does whatever `--seed` says, even on closed links |

It exits with 0 if every chunk was agreed, with 1 if the source was expelled first, and with 2 for a
wrong option or a file that can't be read or saved. `--out` is saved only if every chunk was agreed.

Each simulated branch keeps its own copy in memory, so 1 GB among 4 branches takes about 5 GB and 6
seconds. Memory also grows with the square of the number of branches: 1,000 take about 1 GB.

## How it works
1. **Exchange** (src/exchange.stet, two rounds). The source codes the chunk as one part for each
   peer, of which one is a check part. The peers relay their parts, and check that they fit together.
2. **Alarms** (src/agreement.stet, two rounds). Each branch tells three witnesses whether it saw a
   mismatch. They echo that to everyone, and the majority stands. With no alarm, the chunk is kept.
3. **Inquiry** (src/inquiry.stet, two rounds, only after an alarm). The branches agree on each
   other's transcripts in the same way. Two that conflict put their branches in dispute, and that
   link is never used again. A branch is expelled for a second dispute, for giving no valid
   transcript, or for an alarm or a lack of one that its own transcript contradicts. Unless the
   source is expelled, the chunk in its transcript is kept.

src/branch.stet puts these together as the rules of one branch, which know nothing of the simulator.

## What's proved
These are about single steps, for any number of branches, any chunk and any one liar.
- Whatever happens to one part, the parts never decode to a wrong chunk. If it's only missing, they
  decode to the right one.
- If the honest witnesses' echoes arrive, honest branches decide alike on what each branch said, and
  the liar can't change what an honest one said.
- If the honest branches followed the rules in an exchange and reported it truly, every dispute that
  the inquiry finds involves the liar, and every violation is the liar's. Recording such findings
  never expels an honest branch, or closes a link between two of them.
- A branch is expelled exactly when an inquiry finds it in violation or it has a second dispute.
- While the source is still in, an alarm from any branch that's still in leads to a new dispute or
  a new violation.
- An honest branch sends nothing on a disputed link, or to an expelled branch.

## What's tested or checked
That a branch joins those steps up correctly isn't proved, so neither are the promises about a whole
run: that honest branches end with identical bytes, which are an honest source's, that no two are in
dispute and none is expelled, and that the rounds stay within their bound. The simulator checks
those on every run, and panics if one is broken. The tests expect them of each lie above, of 4,000
seeded liars, and of every combination from a small menu of lies among four branches.

Ignoring what arrives on a closed link, the grounds given for an expulsion, the byte counts, the
report and the command line are only tested.
