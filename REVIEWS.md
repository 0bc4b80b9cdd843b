# Reviews

## 2027-01-06, after the blanking slot
I found one bug. `|` is a file mark, and the record size is 4.

### Bug: a restore gives wrong bytes from a tape that was rewritten after its label
The stream is `abcdefghijkl`, the capacity is 100, and tape `a` holds `LBL1 | abcd |`.

1. Open `a`, space forward 1 file, set the window (0, 4), and start a restore.
2. Read 4 bytes at offset 4. The mover pauses with SEEK.
3. Close `a`. Open it for writing, space forward 1 file, write `efgh` and `ijkl`, and close. It now
   holds `LBL1 | efgh ijkl |`.
4. Open `a`, space forward 1 file, set the window (4, 8), which is its true place, and continue.

**Right answer:** `efgh`, or an error. Rule 10 in NOTES.md rules out wrong bytes, except from old tapes
and copies, and `a` is neither. README.md says that to "rewrite the tape" in a pause is "a change of
tape, whatever its records".

**What it did:** sent `ijkl`, with no error. If I first read one byte at offset 0, the same steps give
`efgh`, which breaks rule 2 as well: "Which bytes I get never depends on what I read earlier."

I also got `ijkl` through `drive0`, with another session doing step 3, and the robot taking the tape out
and loading it again. A tape that's rewritten from its start gives `efgh`. The bug is narrow: the
rewrite has to fall within one pause, and the tape has to end that pause where it began.

### Known gaps, for the owner to decide
README.md or NOTES.md names each of these, so none is counted as a bug. I tried each, and it can hurt.

1. **Another session can blank a paused backup's tape, and the backup still succeeds.** With a capacity
   of 12, I backed up `abcdefghijklmnop`, and closed `a` at the EOM pause. A second session blanked it.
   The job went on to `b` and halted with CONNECT_CLOSED, with only `mnop` on tape. So a backup product
   that works the robot over a connection of its own never gets the 27/00 that guards its records.
2. **Blanking a link blanks its tape, wherever that is.** `l.tape` was a link to `a.tape`, and `a` was
   closed in `drive0`. Moving `l` to the blanking slot emptied `a`, and the log named only `l`. It also
   emptied a hard link outside the folder, such as a snapshot made with `cp -l` would have.
3. **After an EOF pause, a restore takes any tape for the next one.** I backed up `abc…vwx` over two tapes
   of 12 bytes, blanked the first, and wrote a file mark on it. A read of 8 bytes at 0 paused with EOF.
   With the second tape and no new window, it gave `mnopqrst`. Loading the first tape twice gave
   `abcdefghijklabcd` for `abcdefghijklmnop`. Neither gave an error.
4. **A copy over an open tape can go unnoticed by a backup.** After `abcd efgh` was written, I copied a
   tape of just that size over the file. The job halted with CONNECT_CLOSED, and the tape held
   `1111 2222 ijkl |`. A copy of another size, a cut, a rename and a removal each gave MEDIA_ERROR.
5. **Strangers that keep talking can fill the server.** With a limit of 256 open files, 48 connections
   that never signed in asked for GET_SERVER_INFO each second. The next got "the server is full".

### What I tried that worked
All of it was on the built program, with real files and sockets.

- About 2,300 random jobs from four sessions at once, through drives, with labels, small windows, changes
  of tape and blanking. Each was restored in six random pieces.
- 200 kills around a move to the blanking slot, and three writers racing 3,600 moves.
- A job of 4.3 GiB, which took 13 s to back up and 17 s to restore, in 7 MB. Records of 1 byte to 1 MiB,
  100,000 file marks, offsets near 2^64, and a file that can't grow.
- Waits of over two minutes while listening, paused, between reads, and with a stalled peer. A kill and
  a shutdown in a pause. An abort and a close while a slow peer still had bytes to read.
- 60,000 random requests, many requests sent at once, and a message in a million fragments.
- Odd names of tapes, paths that leave the folder, links, pipes and folders as tapes, a tape renamed while
  open, and bad values of `--blank-slot`.

I didn't try write-protected tapes, since the review ran as root. Nor did I try old tapes, a job over
MOVER_CONNECT, a stranger at the data connection, a power cut or a real backup product.
