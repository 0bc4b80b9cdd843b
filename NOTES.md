# Notes

## Open questions
None.

## Rules that must always hold
1. A backup puts every byte that I send on tape once, in order, however often it pauses. A record is
   never split: one that won't fit goes whole onto the next tape.
2. If I've told the truth about where I put each tape, a restore gives me exactly the bytes that I
   asked for, in whatever order I set windows, move tapes and read, and whatever I read earlier. It never
   gives wrong bytes from a tape that was emptied, cut, replaced or reused, and damage gets an error. The
   exceptions are old tapes, and copies of one tape under one name, which can pass for the same tape.
3. The mover moves nothing outside my window, and when it pauses it tells me whether it met the
   window's edge or the tape's end.
4. A request that I make in the wrong state fails and changes nothing.
5. Once I'm told that a write is done, or that a backup has paused or finished, a crash can't lose it.
6. Until my backup halts, paused or not, nothing that I ask erases a record that it wrote.
7. A backup never reports a pause or success on an open tape that another has replaced.
8. While my session lasts and starts no other job, a restore that I've closed or aborted loses nothing
   that it counted.
9. Nobody touches a tape without signing in, or while I have it open. (Readers may share a
   write-protected one.)
10. Only my own address, or one that the operator lists, can send or receive my job's data.
11. Each tape in the library is in exactly one place, and no place has two. A crash can't undo a move
    that I was told is done.
12. A drive reads and writes only the tape that the robot reports in it.
13. The robot never moves an open tape. The exception is a write-protected one that's open in another
    server, or whose file was renamed while it was open.
14. Once I'm told that a move to the blanking slot is done, the tape is blank, and a crash can't bring
    its records back. No other move alters a tape, and one that gets CHECK CONDITION moves nothing and
    erases nothing.

## Other rules that a client would notice
### Sessions
- CONNECT_OPEN is optional. Before sign-in, only CONNECT requests, GET_SERVER_INFO and GET_AUTH_ATTR work.
- A request that's left out gets NOT_SUPPORTED_ERR, as do the robot's without a library. A version, a way
  to sign in or an address type that's left out gets ILLEGAL_ARGS_ERR.
- A wrong password closes the connection. So does a message over 4 KiB before sign-in, or over
  1 MiB + 4 KiB after it, or one that takes over a minute to arrive.
- A client may be silent for a minute before sign-in, or for 5 seconds if the server is full and
  another wants its place. After sign-in it may be silent for as long as it likes. Strangers that
  keep talking can still fill the server.
- When a session ends, even at a shutdown, its tape and the robot are closed, and the data connection
  of a job that hasn't halted is reset.

### Tapes
- A client can't create a tape. One that's opened by name is at its start. RAW is the same as RDWR.
- A tape may be a link within the folder. One that leads outside gets WRITE_PROTECT_ERR or IO_ERR.
- A record has 1 byte to 1 MiB. Only records' bytes use capacity, and each record or mark takes 40
  more on disk. A tape is also full after 100,000 file marks.
- A write that doesn't fit gets EOM_ERR, and erases nothing. A read of no bytes doesn't move the tape.
- A close, a rewind or an unload straight after a record was written adds a file mark.
- A read at a file mark gets EOF_ERR and stays before the mark. After the last entry it gets EOM_ERR.
  A read of less than a record skips the rest.
- Spacing that meets an end of the tape, or a mark while it counts records, succeeds with a residual count.
- After an unload, or a sync that the disk fails, a tape has to be closed and opened again.
- Damage gets IO_ERR, or halts the mover with MEDIA_ERROR. So does an entry that a crash has torn.
  Writing there makes the tape usable again.
- A request that gets IO_ERR may have been partly done, so the tape may have moved or been erased.

### Which tapes are the same
- A tape is known by its name, its stamp and its first record, and never by the drive that it's in.
  Touching its file changes no answer.
- In a restore's pause, it's also a change of tape if the entry on either side of the place is erased and
  written again, by any session and with any bytes. A write further along isn't, and nor is an append, a
  cut just at the place, or damage to one entry beside it. But it is one if the entry before the place is
  cut or damaged, and no sound one follows. If the disk can't read those entries, the pause is a
  MEDIA_ERROR, or the continue gets IO_ERR.
- An old tape, which was begun before stamps, still opens, restores and takes appends. Where its entries
  are old, it's known only by its name and first record. Copies of one tape stay the same tape at a place
  whose entries on both sides were copied. If either kind stands where a restore paused, its window is ignored.
- Once another tape is copied over an open one, reading it is an error, and a write gets IO_ERR and leaves
  the copy alone. So does the mark that a close would add, and so may a write after damage to the tape's first or
  last entry. Until an open tape is written, a copy passes for a touch if it has the same size, stamp,
  first record and last 4 KiB.
- A backup halts with MEDIA_ERROR, in place of its next pause or success, if its open tape is copied over,
  cut, renamed or removed. Closing the tape that it last paused on, and continuing on another, excuses
  a rename or a removal, but not a copy or a cut that came before the close. What happens to any
  earlier tape isn't held against it.
- If a closed drive's tape stands past its start, and is replaced by another or cut before that place,
  opening gets IO_ERR until a move or a restart. A copy of the same tape may replace it, and the drive
  keeps its counts of files and space, if the place is between two of the copy's entries, at the same
  block number. A damaged label just before the place counts as a cut, and so does a session that ends by
  a panic while it has the drive.

### The mover
- The record size starts at 10,240 and the window is endless. MOVER_STOP resets all but the record size.
- While it listens or is active, every tape request but GET_STATE gets ILLEGAL_STATE_ERR.
- MOVER_CLOSE works only while it's paused, and halts it with CONNECT_CLOSED.
- At a window's edge a backup pauses with EOW, and a restore with SEEK. `seek_position` is the stream
  offset of the next byte to move.
- MOVER_CONNECT takes up to 64 addresses. One that `--data-servers` doesn't list counts as unreachable.
- A listening mover takes an allowed address at any port. It resets and logs any other connection, and
  goes on listening. A host's name in `--data-servers` matches nobody.

### Backups
- A backup starts at its window's offset, which has to be a multiple of the record size. A window has
  to include the next offset to write, or end there, and leave room for a whole number of records.
  Otherwise it's refused: with PRECONDITION_ERR at the start, as is a record size over the capacity,
  and with ILLEGAL_ARGS_ERR in a pause.
- A stream that ends partway through a record ends with a short one, which isn't padded.
- A backup pauses only when it has more to write, so one that just fills its window or tape doesn't.
- A backup that pauses with EOM, or finishes its stream, leaves its tape as if it had just written
  there, even if it wrote nothing. All that followed is erased for good before the notice. A close, a
  rewind or an unload straight afterwards adds a file mark, if the tape can take one, and does so again
  after each such pause. No other pause or halt erases anything.
- Where a paused backup's tape stands before one of its records, a continue and a write of a record or
  marks get PRECONDITION_ERR, even if they wouldn't fit. A write of nothing still succeeds, and a tape that
  can't be written gets its usual error. The client may still read and space, and write after the
  backup's last record there.
- Rule 6 covers each tape that the backup has used, a link to it, a copy of it, and what a cut has left of
  its records. It also covers the client's labels and marks between two of them, unless it had closed the
  tape between those two. A tape that has been emptied or replaced is accepted.
- A full or failing disk halts a backup with MEDIA_ERROR. Records since the last pause may then be
  lost, though `bytes_moved` counts them.
- A reset of the data connection halts a backup with CONNECT_ERROR. That, an abort and MOVER_CLOSE
  all drop the record that was waiting. The sender only gets a clean end if the backup finished.

### Restores
- A window that isn't empty says "the tape is now at this offset" in three cases. If there are several
  in one pause, the last counts.
  - The restore starts with it.
  - It's set in a pause in which the tape is also moved or changed, in either order. A tape that ends a
    pause just where it began hasn't moved. So a rewind and then window (16, 8) give byte 16 if the tape
    was still at its start, and otherwise are an untrue place.
  - It's set while the place isn't known. That's after a start with an empty window, or a move or a change
    of tape without a longer one.
- The place is then known, as it is once the mover has read or skipped a record, until the tape is moved
  or changed. Meanwhile a window only changes which bytes may be sent, and may begin inside a record. The
  mover seeks by itself, but pauses with SEEK for bytes before the place where the tape was last put.
- A window that gives the place gets PRECONDITION_ERR, at the start or the continue, if its offset is
  neither a multiple of the record size nor where the restore already had the tape. It does too if it
  puts the next tape or file before the end of the last one, even truly, since that looks like an old
  window sent again. The client can space the tape forward instead. The same goes for an empty window
  that's set while the place isn't known.
- A tape that's moved or changed with no new window goes on where the last one stopped. But after an EOM
  pause, the continue gets PRECONDITION_ERR until a window is set, since the last one may have been cut.
- A restore pauses with EOF at a file mark, and EOM after the last entry. A sound tape can lack its
  last mark, after a crash or if the client spaced back before it closed it.
- A record that's larger than the record size halts a restore with MEDIA_ERROR.
- A restore halts with CONNECT_CLOSED when its peer closes or resets the data connection, even with
  bytes left to send. Between reads, so does a peer's closing just its own side.
- After a close or an abort, the receiver gets all that `bytes_moved` counts and then a clean end, however
  long it waits, and no notice or request waits for it. Once rule 8 lapses, one that's still behind is
  reset after some minutes, or at once if the abort came partway through a send.

### The library
- Only a file, or a link to one in the folder, counts as a tape. One that's gone stays in its place, and
  can be moved, until INITIALIZE ELEMENT STATUS or a restart finds it closed. Meanwhile its drive's open
  gets IO_ERR.
- At those two times, new tapes fill the lowest empty slots in byte order of name, even if they're open.
  They skip the blanking slot, and the slots that the drives' tapes came from. A tape stays outside, and is
  logged, if there's no room or its name isn't 1 to 32 printable ASCII characters without spaces.
- After a restart with fewer drives or slots, a tape whose element is gone counts as new.
- The robot gives no source for a drive's tape that last came from the blanking slot, or from a slot that
  a restart has removed or made the blanking slot. A later restart doesn't bring the source back.
- A library doesn't start if it can't save its places. A move or an INITIALIZE ELEMENT STATUS that
  can't gets IO_ERR and changes no place, though a restart before the next save may find it done.
- A link has its own barcode and place. Rule 13 counts a tape as open if a link to it is, and the other
  way around, or if a server that uses the folder without the library has it.
- One session has each drive at a time. A tape in a drive gets DEVICE_BUSY_ERR under its own name, and any
  other still opens by name. A tape that's named like a drive takes a slot, but isn't listed as a device,
  and only opens through a drive.
- A drive's tape is at its start after a move or a restart. Otherwise it stays where it was closed,
  for any session. It needn't be unloaded before it's moved.
- An empty drive's open gets NO_TAPE_LOADED_ERR. After an unload or a failed sync, so does a full one's,
  until the robot reloads it or the server restarts.

### The robot
- One session has the robot at a time, whatever its tape and mover are doing. The arm is element 0.
- A refused command gets NO_ERR, CHECK CONDITION and ILLEGAL REQUEST, with the first code that applies:

  | Code | Meaning |
  |-|-|
  | 20/00 | The command is unknown |
  | 24/00 | It's short, or has a field that isn't supported |
  | 21/01 | The source or destination is no slot or drive |
  | 3B/0E | The source is empty |
  | 3B/0D | The destination is full |
  | 53/02 | The tape is open |
  | 27/00 | The destination is the blanking slot, and the tape is write-protected (even if it's blank), its file is gone or leads outside the folder, or rule 6 covers it. No file is made |

- These are unsupported fields: any reserved bit, LUN or control bit, INQUIRY's other pages, a mode page
  other than 1Dh (even 3Fh), changeable or saved mode values, an arm other than 0, INVERT, an element
  type over 4, and DVCID.
- Data is cut to the shorter of the command's length and the request's `datain_len`. The request's
  flags, timeout and outgoing data are ignored, and so are bytes after the command's end.
- READ ELEMENT STATUS goes in order of address, from any start, and may find no elements. An empty
  element's barcode is zeros.

### The blanking slot
- A move there, from a slot or a drive, blanks even a damaged tape. It logs the name that was moved, and
  none of the file's other names. The tape keeps its barcode, and can be moved on or opened like any other.
- Only a move blanks. A tape that's in the slot at a start, or is written by name there, keeps what it holds.
- A tape is blanked before its move is saved. So after IO_ERR, or a crash before the answer, it's whole or
  blank. It may be blank where it was, which in a drive counts as a cut, but never whole in the blanking slot.
