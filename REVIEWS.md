# Reviews

## 2027-01-09, of 297f0ba (after --resize)
**No bug found.** All of this was tried on the built program:
- 40,000 runs, in 5,000 series on one ledger, checked against the rules by a separate script. They
  mixed every lie with resizes, sources, extreme seeds and chunk sizes, and recordings that were
  empty, all zeros or looked like a ledger. About 18,000 were rightly refused, and changed nothing.
- 400 rounds of 12 runs at once on a new ledger, with different resizes. Each held just two
  inquiries. 1,500 runs that were killed at random moments left whole files, with the ledger first.
- A ledger that was replaced, edited, emptied, removed or relinked during a run, and a recording
  that was changed, replaced or removed while it was read.
- Links, pipes, devices, folders and odd names as files; the report sent to a socket, a terminal, a
  full disk and the program itself; and numbers at and past each limit.
- 1 GB among 4 branches (10 s, 4.8 GB), 10 MB among 200 (4 s, 2.2 GB), and 1 MB a byte at a time
  (4 s). Running out of memory and a real power cut weren't tried.

### For the owner to decide
Each of these follows from README.md or NOTES.md, but could hurt a user.
1. **The expelled liar's branch can't be closed, nor any branch in a dispute.** With `branches 6`
   and `expelled 5 false-alarm`, `--resize 5` exits with 2. The only ways on are to edit the ledger
   or start a new one, which the ticket meant to end. This is the open question in NOTES.md.
2. **A run that exits with 2 may still have resized the ledger.** With `branches 6`,
   `--resize 4 --out nodir/x` prints only "no such file or folder", and leaves `branches 4`. So does
   an `--out` that's a folder or a pipe. It looks like a refusal, which the ticket says changes
   nothing, and a second try has no `resized:` line. Should `--out` be checked before the run, or
   the message say that the ledger was saved?
3. **A pipe that ends early replaces a good copy.** `head -c 10 book | tmp/main /dev/stdin --out
   copy` exits with 0, and leaves 10 bytes in `copy`. A writer that dies looks the same.
4. **A ledger that something else has cut short can be accepted, and blame the wrong branch.** Cut
   `branches 200`, `dispute 1-25` to 24 bytes, and the run reports `dispute 1-2`, between two honest
   branches. `--liar 25` is then refused as a second liar. Requiring the last newline would catch
   this, though not a cut between lines. The program's own saves are never cut short.
5. **Two hard links to a ledger become two ledgers.** After `ln ledger twin`, a run on `twin` adds
   its findings there alone, with no warning. Symbolic links stay one ledger.
6. **Large chunks among many branches take minutes if there's a liar.** 1 MB with
   `--branches 200 --chunk-size 1000000 --liar 2` took 110 s and 3.7 GB, against 30 s and 0.3 GB
   with the default chunks. Nothing limits the chunk size.

## 2027-01-09, of 192a443 (a second look at the same code)
**No bug found.** This looked where the review above didn't, on the built program:
- 21,000 runs against a separate model of the branches, written after reading the code. They had 4
  to 27 branches, every lie but `random`, any source and each kind of ledger. Every line of each
  report matched, byte counts included, as did the exit code, the ledger and the copy.
- 1,320 runs in which one real system call failed, trying each file call in six ways. The ledger and
  the copy were always whole, with the ledger saved first, and exit code 0 meant both were saved.
- Running out of memory while reading and while sending (102, and nothing changed), limits on file
  size and open files, and closed standard streams.
- A pipe that stalled for five minutes, and a resize that waited as long for its turn.
- Recordings of 4.3 GB (36 s, 17 GB) and of 2.2 GB through a pipe, with a liar in the last two
  chunks. Both copies and their hashes were right.
- Files named by way of `/dev/fd`, `/proc/self/cwd`, `..` after a link, 255 bytes or bad UTF-8.

Not tried: a real power cut, a network disk, or two users who share a ledger.

### For the owner to decide
Points 1 to 6 above are still open. None of these breaks a stated rule, but each could hurt a user.

7. **The report may go to the recording,** though not to the ledger or the copy. `tmp/main book >>
   book` exits with 0, and adds the report to the master. With `tmp/main book --out copy > book`,
   the shell empties the master, and the program then empties the good copy too, and exits with 0.
   A refusal would save the copy.
8. **`--out` replaces a ledger that the run wasn't given.** With the two names swapped, as in
   `--ledger copy --out ledger` before there's a `copy`, the run says `known before: nothing` and
   saves the book over the findings, with no warning.
9. **A lying source with one dispute can spoil every book, and never be expelled.** With
   `branches 4` and `dispute 0-1`, each run of `--liar 0` has no inquiry, and leaves the ledger as it
   was. The closed link uses up the check part. The spec allows this, and the simulator gives exit
   code 3, but real branches would see nothing wrong.
10. **A run that waits 10 s for its turn gives risky advice.** It prints "end the run that has it",
    and that on WASI a file ending in `.saving~` should be removed. Yet a sound run can take minutes.
    If that hidden file is removed during a run, the run exits with 2, says only that the ledger is
    "no such file or folder", and saves none of its findings.
