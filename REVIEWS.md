# Reviews
These are as they were written. Their bugs, and gaps 4 and 7, have since been fixed, apart from the
robot's move of a protected tape, which is now an exception to rule 13. README.md and NOTES.md say what
holds today.

## 2027-01-06, after the blanking slot
I found one bug. `|` is a file mark, and the record size is 4.

### Bug: a restore gives wrong bytes from a tape that was rewritten after its label
The stream is `abcdefghijkl`, the capacity is 100, and tape `a` holds `LBL1 | abcd |`.

1. Open `a`, space forward 1 file, set the window (0, 4), and start a restore.
2. Read 4 bytes at offset 4. The mover pauses with SEEK.
3. Close `a`. Open it for writing, space forward 1 file, write `efgh` and `ijkl`, and close. It now
   holds `LBL1 | efgh ijkl |`.
4. Open `a`, space forward 1 file, set the window (4, 8), which is its true place, and continue.

**Right answer:** `efgh`, or an error. Rule 10 in NOTES.md rules out wrong bytes, except from old tapes
and copies, and `a` is neither. README.md says that to "rewrite the tape" in a pause is "a change of
tape, whatever its records".

**What it did:** sent `ijkl`, with no error. If I first read one byte at offset 0, the same steps give
`efgh`, which breaks rule 2 as well: "Which bytes I get never depends on what I read earlier."

I also got `ijkl` through `drive0`, with another session doing step 3, and the robot taking the tape out
and loading it again. A tape that's rewritten from its start gives `efgh`. The bug is narrow: the
rewrite has to fall within one pause, and the tape has to end that pause where it began.

### Known gaps, for the owner to decide
README.md or NOTES.md names each of these, so none is counted as a bug. I tried each, and it can hurt.

1. **Another session can blank a paused backup's tape, and the backup still succeeds.** With a capacity
   of 12, I backed up `abcdefghijklmnop`, and closed `a` at the EOM pause. A second session blanked it.
   The job went on to `b` and halted with CONNECT_CLOSED, with only `mnop` on tape. So a backup product
   that works the robot over a connection of its own never gets the 27/00 that guards its records.
2. **Blanking a link blanks its tape, wherever that is.** `l.tape` was a link to `a.tape`, and `a` was
   closed in `drive0`. Moving `l` to the blanking slot emptied `a`, and the log named only `l`. It also
   emptied a hard link outside the folder, such as a snapshot made with `cp -l` would have.
3. **After an EOF pause, a restore takes any tape for the next one.** I backed up `abc…vwx` over two tapes
   of 12 bytes, blanked the first, and wrote a file mark on it. A read of 8 bytes at 0 paused with EOF.
   With the second tape and no new window, it gave `mnopqrst`. Loading the first tape twice gave
   `abcdefghijklabcd` for `abcdefghijklmnop`. Neither gave an error.
4. **A copy over an open tape can go unnoticed by a backup.** After `abcd efgh` was written, I copied a
   tape of just that size over the file. The job halted with CONNECT_CLOSED, and the tape held
   `1111 2222 ijkl |`. A copy of another size, a cut, a rename and a removal each gave MEDIA_ERROR.
5. **Strangers that keep talking can fill the server.** With a limit of 256 open files, 48 connections
   that never signed in asked for GET_SERVER_INFO each second. The next got "the server is full".

### What I tried that worked
All of it was on the built program, with real files and sockets.

- About 2,300 random jobs from four sessions at once, through drives, with labels, small windows, changes
  of tape and blanking. Each was restored in six random pieces.
- 200 kills around a move to the blanking slot, and three writers racing 3,600 moves.
- A job of 4.3 GiB, which took 13 s to back up and 17 s to restore, in 7 MB. Records of 1 byte to 1 MiB,
  100,000 file marks, offsets near 2^64, and a file that can't grow.
- Waits of over two minutes while listening, paused, between reads, and with a stalled peer. A kill and
  a shutdown in a pause. An abort and a close while a slow peer still had bytes to read.
- 60,000 random requests, many requests sent at once, and a message in a million fragments.
- Odd names of tapes, paths that leave the folder, links, pipes and folders as tapes, a tape renamed while
  open, and bad values of `--blank-slot`.

I didn't try write-protected tapes, since the review ran as root. Nor did I try old tapes, a job over
MOVER_CONNECT, a stranger at the data connection, a power cut or a real backup product.

## 2027-01-07, where the last review didn't look
I found three bugs. The first two end a job with an error, and the third did no harm. None gave wrong
bytes, so the bug above, which is still open, remains the worst.

### Bug: a restore that's closed cleanly loses its end if the receiver waits for six minutes
This is a copy from tape to tape, by two sessions of one server, whose own address is in `--data-servers`.
The capacity is 300,000, and the record size is the default. Tape `a` holds a backup of 200,000 bytes,
`b` holds a record of 280,000 bytes and a mark, and `c` is blank.

1. Session B opens `b`, spaces to its end, and listens for a backup.
2. Session A opens `a`, starts a restore by MOVER_CONNECT to B's mover, and reads from 0 with no end.
3. B pauses with EOM at 10,240. A pauses with EOF at 200,000.
4. A sends MOVER_CLOSE, and halts with CONNECT_CLOSED. Its `bytes_moved` is 200,000.
5. Six minutes later, B closes `b`, opens `c`, and continues.

**Right answer:** B halts with CONNECT_CLOSED, with all 200,000 bytes on tape. A was told that they were
all sent, and SPEC.md says that, given a new tape, the mover "resumes without losing or repeating a record".

**What it did:** B halted with CONNECT_ERROR, with 122,880 bytes on tape. A was told nothing more. A plain
socket that read a restore after eight minutes got 122,880 bytes and a reset too.

The copy is whole after a wait of four minutes, and after eight if A doesn't close until B has continued.
The time and the count may differ on another system. A backup from a plain socket that had sent 1 MB and
closed also got CONNECT_ERROR after a pause of nine minutes, but I don't count that against the server.

### Bug: touching a sound tape's file halts a backup with MEDIA_ERROR
The record size is 4, the capacity is 12, and tapes `a` and `b` are blank.

1. Open `a`, and back up `abcdefghijklmnop`. The mover pauses with EOM at 12.
2. Close `a`, and open `b` for writing.
3. Run `touch b.tape`, as you would by repeating README.md's command for making tapes.
4. Continue.

**Right answer:** CONNECT_CLOSED, with `mnop` on `b`. No byte of the file changed, and README.md says that
"touching the file" isn't a change of tape.

**What it did:** halted with MEDIA_ERROR, and left `b` blank, so the job has to be run again. Writes of
records and marks then got IO_ERR until I closed the tape and opened it again. The same happens through
`drive0`, and on a job's first tape. The touch has to come between the open and the first write. A later
one did no harm, and nor did one in a restore's pause.

### Bug: the robot moves a write-protected tape that another server has open
Run a library and a server without one on the same folder, and write-protect `a`. Open `a` for reading in
the second server, and have the robot move it from 1024 to 256.

**Right answer:** 53/02, as it is without the protection. NOTES.md says that a tape isn't moved while it's
"open in a server that uses the folder without the library", and rule 13 has no exception.

**What it did:** moved it. The reader still got the right records. With one server, the robot also moved
an open, write-protected tape once I had renamed its file and sent INITIALIZE ELEMENT STATUS.

### More known gaps, for the owner to decide
Each follows from a rule in README.md or NOTES.md, so none is counted as a bug. I saw each one.

6. **Any process at the client's address can take a listening mover, with no sign-in.** One that sent
   `GET / HTTP` and closed replaced all that the tape held with those bytes. One that only connected and
   closed, as a port scan may, ended the backup with nothing written. Both halted with CONNECT_CLOSED.
7. **A backup that writes nothing to a tape leaves the old records, and they restore as its own.** The
   capacity was 12, the record size 8, and `a` held `JOB1JOB1 | old |`. A backup of `abcdefghijk` after
   the first mark paused with EOM at 0, and went to `b`. A restore from the same places, with no new
   window, gave `oldabcdefgh` and no error. An empty backup likewise restores as the tape's last one.
8. **Old tapes, and copies of a labeled tape, give wrong bytes under one name.** In a SEEK pause, I moved
   `LBL1 | efgh ijkl |` over `LBL1 | abcd |`, and gave its true window. Both kinds gave `ijkl` for `efgh`.
9. **MOVER_CLOSE halts an unfinished backup just as a finished one halts.** At an EOM pause, with 12 of 16
   bytes on tape, the notice said CONNECT_CLOSED.

### What I tried that worked
All of it was on the built program, with real files and sockets.

- Write-protected and unreadable tapes, by name, in a drive, in a pause and at the blanking slot, and a
  folder that can't be written. The server ran without root's right to ignore a file's mode.
- Jobs over MOVER_CONNECT, 15 forms of `--data-servers`, IPv4-mapped addresses, and a flood of 6,000
  strangers at the data connection.
- 3,000 resets of a backup's data connection that raced requests, jobs under constant polling, 100 MiB of
  requests or replies at once, and a shutdown in an active backup.
- About 160 runs of a backup, a restore and a blanking, each with a disk error at another system call.
  None reported success for lost data, and the tape to be blanked was always whole or blank.
- 24,000 random operations against a model, on old tapes in a drive, with the counts of files, blocks and
  space checked after each. Restores after a cut, or a flipped bit, at every byte of an old and a new tape.
- Every printable character but `/` as a barcode, a folder reached through a link, odd values of `TOKENS`, records
  that look like HTTP or TLS, and a full server, which kept all its signed-in sessions.

I didn't try a real power cut, a network between two hosts, or a real backup product.
