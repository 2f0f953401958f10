# Notes

## Rules that must always hold
With at most one liar, whatever it sends or keeps back, from any source and any accepted ledger:
1. Honest branches end with identical bytes. If the source is honest, those are its whole recording.
2. Two honest branches are never placed in dispute.
3. A branch is expelled only for a provable violation, or for disputing more peers than could be
   lying. So an honest branch is never expelled.
4. An honest branch neither sends nor listens on a disputed link, or on a link to an expelled branch.
5. Every agreed alarm teaches the branches something lasting: a new dispute or an expulsion. So a
   liar can force at most two inquiries, in one run or over all the runs that a ledger records, and
   a broadcast ends in a bounded number of rounds.
6. An honest branch passes on nothing larger than a true part or a true transcript of that chunk.

Whichever files and options a run is given:

7. Exit code 0 means that the agreed contents are the recording, byte for byte, and `--out` never
   saves anything else.
8. A ledger never loses a finding. So a branch can't close while a finding names it, and a copy
   never replaces a ledger that was there to read when the run began.
9. A ledger that `--resize N` has saved is accepted by the next run, which is then among N branches.
10. A saved ledger that's cut off in the middle of a line is never accepted.
11. A run that exits with 2 after saving the ledger says so.
12. A report never lands in the recording.

## Other rules
**The broadcast**
- The branches know the recording's size beforehand, as from a catalogue, along with the chunk size
  and the number of branches. That's what bounds the rounds even when the source lies.
- If the source is expelled, the branches keep the chunks that they had agreed on, and stop. They
  don't make up the rest.
- One liar is a limit of the rules, and not only of the simulator. That's why there have to be at
  least four branches, and why a second dispute expels.
- Silence in the agreement on alarms counts as no alarm, and isn't a violation.
- A branch that's found in violation gains no disputes in that inquiry.
- "Bytes sent" counts each encoded message once for each link that it crosses, the liar's included.

**The liar**
- `--lie` and `--from-chunk` are refused without `--liar`, and `--seed` without `--lie random`. If
  `--from-chunk` is past the last chunk, the liar never lies.
- Without `--liar`, both ends of a ledger's one dispute count as honest, since nobody knows which of
  them lied. Their link stays closed, and either may be the `--liar` of a later run.
- A liar that the ledger expels hears nothing, so it never gets past chunk 0. Only `--lie random`
  then sends anything, and only with `--from-chunk 0`. Its bytes are counted and ignored.

**Files**
- A recording whose size or time changes while it's being read is refused, with exit code 2.
- A ledger is read just as it's written, with the lower branch first in each pair, and no blank
  lines, carriage returns or leading zeros. It has to be a plain file, or a link to one, and its
  number of branches has to be from 4 to 200.
- An `--out` that holds just `branches N`, with no newline, looks like a ledger too. One whose first
  line ends in a carriage return doesn't.
- A run's turn on a ledger lasts from reading it to saving it. The recording is read before that.
- A failing disk can report an error after the new ledger has taken the old one's place. The run then
  reads it back, and adds "the ledger was saved", though a power cut could still undo that. If it
  can't tell, it adds "the ledger may have been saved".
- A ledger keeps no record of the branches that have closed, so a later resize gives their numbers
  to new branches.
