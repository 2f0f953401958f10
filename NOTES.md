# Notes

## Open questions about the spec
**Should `book >> book 2>&1` say why it's refused?** A refusal is to say why and to change no file,
but here its message would be added to the master. The master is kept, so the run exits with 2 and
prints nothing. Any other error still goes wherever standard error leads.

## Rules that must always hold
With at most one liar, whatever it sends or keeps back, from any source and any accepted ledger:
1. Honest branches end with identical bytes.
2. If the source is honest, those bytes are its whole recording.
3. Two honest branches are never placed in dispute.
4. A branch is expelled only for a provable violation, or for disputing more peers than could be
   lying. So an honest branch is never expelled.
5. An honest branch neither sends nor listens on a disputed link, or on a link to an expelled branch.
6. Every agreed alarm teaches the branches something lasting: a new dispute or an expulsion. So a
   liar can force at most two inquiries, and the broadcast ends in a bounded number of rounds.
7. An honest branch passes on nothing larger than a true part or a true transcript of that chunk.
8. Exit code 0 means that the agreed contents are the recording, byte for byte, and `--out` never
   saves anything else.
9. A ledger never loses a finding, so a branch can't close while a finding names it. Over all the
   runs that a ledger records, there are at most two inquiries.
10. A ledger that `--resize N` has saved is accepted by the next run, which is then among N branches.

Whichever files a run is given:

11. A copy never replaces a ledger that was there to read when the run began, and a report never
    lands in the recording.
12. A saved ledger that's cut off in the middle of a line is never accepted.
13. A run that exits with 2 after saving the ledger says so.

## Other rules
- The branches know the recording's size beforehand, as from a catalogue, along with the chunk size
  and the number of branches. That's what bounds the rounds even when the source lies.
- If the source is expelled, the branches keep the chunks that they had agreed on, and stop. They
  don't make up the rest.
- One liar is a limit of the rules, and not only of the simulator. That's why there have to be at
  least four branches, and why a second dispute expels.
- A part that's due and doesn't come is a mismatch, even where it could be rebuilt.
- A message that can't be read, or is of the wrong kind for its round, counts as silence. Silence in
  the agreement on alarms counts as no alarm, and isn't a violation.
- A dealt part of the wrong size, or a transcript that an inquiry would find not valid, counts as
  silence where it first arrives. The peer relays nothing, and the witness echoes that it heard
  nothing.
- A branch that's found in violation gains no disputes in that inquiry.
- "Bytes sent" counts each encoded message once for each link that it crosses, the liar's included.
- `--out` may not name the recording itself, or the file or pipe that the report goes to.
- An `--out` that can't be saved for a reason that README.md doesn't list, such as a lack of
  permission, is found only after the run.
- An `--out` that holds just `branches N`, with no newline, looks like a ledger too. One whose first
  line ends in a carriage return doesn't.
- `--lie` and `--from-chunk` are refused without `--liar`, and `--seed` without `--lie random`. If
  `--from-chunk` is past the last chunk, the liar never lies.
- A recording whose size or time changes while it's being read is refused, with exit code 2. One
  that comes through a pipe ends when the pipe does, even if its writer died.
- A failing disk can report an error after the new ledger has taken the old one's place. The run then
  reads it back, and adds "the ledger was saved", though a power cut could still undo that. If it
  can't tell, it adds "the ledger may have been saved".
- A report whose reader has gone, as after `| head`, ends the run quietly with 141. The ledger and
  the copy are saved by then.
- A ledger is read just as it's written, with the lower branch first in each pair, and no blank
  lines, carriage returns or leading zeros. It has to be a plain file, or a link to one, and its
  number of branches has to be from 4 to 200.
- A run's turn on a ledger lasts from reading it to saving it. The recording is read before that,
  and `--out` and the report are written after.
- Without `--liar`, both ends of a ledger's one dispute count as honest, since nobody knows which of
  them lied. Their link stays closed, and either may be the `--liar` of a later run.
- A liar that the ledger expels hears nothing, so it never gets past chunk 0. Only `--lie random`
  then sends anything, and only with `--from-chunk 0`. Its bytes are counted and ignored.
- `--resize` with `--branches` is refused even if their numbers are the same.
- A ledger keeps no record of the branches that have closed, so a later resize gives their numbers
  to new branches.
