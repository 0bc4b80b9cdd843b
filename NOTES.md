# Notes

## Open questions
None.

## Rules that must always hold
1. A backup puts every byte that I send on tape once, in order, however often it pauses.
2. If I've told the truth about where I put each tape, a restore gives me exactly the bytes that I
   asked for, in whatever order I set windows, move tapes and read. Which bytes I get never depends
   on what I read earlier. If a tape is damaged I get an error, and never wrong bytes.
3. A record is never split. One that won't fit goes whole onto the next tape.
4. The mover moves nothing outside my window, and when it pauses it tells me whether it met the
   window's edge or the tape's end.
5. A request that I make in the wrong state fails and changes nothing.
6. Once I'm told that a write is done, or that a backup has paused or finished, a crash can't lose it.
7. Nobody touches a tape without signing in, or while I have it open. (Readers may share a
   write-protected one.)
8. Nothing that I ask while my backup is paused erases a record that it wrote.
9. Only my own address, or one that the operator lists, can send or receive my job's data.
10. If I've told the truth about my tapes, a restore never gives wrong bytes, even if one was emptied,
    cut, replaced or reused. The exceptions are old tapes, and copies of one tape under one name, which
    can pass for the same tape.
11. Each tape in the library is in exactly one place, and no place has two. A crash can't undo a move
    that I was told is done.
12. A drive reads and writes only the tape that the robot reports in it.
13. The robot never moves an open tape. The exception is a write-protected one that's open in another
    server, or whose file was renamed while it was open.
14. Once I'm told that a move to the blanking slot is done, the tape is blank, and a crash can't bring
    its records back.
15. A move that gets CHECK CONDITION moves nothing and erases nothing.
16. A move to any place but the blanking slot never alters a tape.
17. A backup never reports a pause or success on an open tape that another has replaced.
18. While my session lasts and starts no other job, a restore that I've closed or aborted loses nothing
    that it counted.
19. Until my mover halts, I get 27/00 for blanking any tape of my own backup, paused or not.

## Other rules that a client would notice
Sessions
- CONNECT_OPEN is optional. Before sign-in, only CONNECT requests, GET_SERVER_INFO and GET_AUTH_ATTR work.
- A wrong password closes the connection. So does a message over 4 KiB before sign-in, or over
  1 MiB + 4 KiB after it, or one that takes over a minute to arrive.
- A client may be silent for a minute before sign-in, or for 5 seconds if the server is full and
  another wants its place. After sign-in it may be silent for as long as it likes. Strangers that
  keep talking can still fill the server.
- When a session ends, even at a shutdown, its tape and the robot are closed, and the data connection
  of a job that hasn't halted is reset.

Tapes
- A client can't create a tape. One that's opened by name is at its start. RAW is the same as RDWR.
- A tape may be a link within the folder. One that leads outside gets WRITE_PROTECT_ERR or IO_ERR.
- A record has 1 byte to 1 MiB. Only records' bytes use capacity, and each record or mark takes 40
  more on disk. A tape is also full after 100,000 file marks.
- A write erases what follows it. One that doesn't fit gets EOM_ERR, and erases nothing.
- A close, a rewind or an unload straight after a record was written adds a file mark.
- A read at a file mark gets EOF_ERR and stays before the mark. After the last entry it gets EOM_ERR.
  A read of less than a record skips the rest.
- Spacing that meets an end of the tape, or a mark while it counts records, succeeds with a residual count.
- After an unload, or a sync that the disk fails, a tape has to be closed and opened again. In a
  library's drive, the robot has to reload it too.
- Damage gets IO_ERR, or halts the mover with MEDIA_ERROR. So does an entry that a crash has torn.
  Writing there makes the tape usable again.
- Touching a tape's file changes no answer. So until an open tape is written, a file that's copied over
  it passes for a touch if it has the same size, stamp, first record and last 4 KiB.
- Once another tape is copied over an open one, a write gets IO_ERR and leaves the copy alone. So does
  the mark that a close would add, and so may a write after damage to an open tape's first or last entry.
- A request that gets IO_ERR may have been partly done, so the tape may have moved or been erased.

The mover
- The record size starts at 10,240 and the window is endless. MOVER_STOP resets all but the record size.
- While it listens or is active, every tape request but GET_STATE gets ILLEGAL_STATE_ERR.
  MOVER_CLOSE works only while it's paused.
- `seek_position` is the stream offset of the next byte to move.
- MOVER_CONNECT takes up to 64 addresses. One that `--data-servers` doesn't list counts as unreachable.
- A listening mover resets a stranger's connection. A host's name in `--data-servers` matches nobody.
- A backup starts at its window's offset, which has to be a multiple of the record size. A window has
  to include the next offset to write, or end there, and leave room for a whole number of records.
  Otherwise it's refused: with PRECONDITION_ERR at the start, as is a record size over the capacity,
  and with ILLEGAL_ARGS_ERR in a pause.
- A stream that ends partway through a record ends with a short one, which isn't padded.
- At a window's edge a backup pauses with EOW, and a restore with SEEK.
- Before a paused backup's own records, a write of no bytes or no marks still succeeds, and a tape
  that can't be written gets its usual error. Any other write gets PRECONDITION_ERR, even if it wouldn't fit.
- If a tape is cut in a backup's pause, what's left of its records is still kept. So are the client's
  labels and marks that lay between two of them, unless it had closed the tape between those two.
- A backup that pauses with EOM, or finishes its stream, leaves its tape as if it had just written
  there, even if it wrote nothing. All that followed is erased for good before the notice. A close, a
  rewind or an unload straight afterwards adds a file mark, if the tape can take one, and does so again
  after each such pause. No other pause or halt erases anything.
- A backup pauses only when it has more to write, so one that just fills its window or tape doesn't.
- If the tape that a backup last paused on is copied over or cut while it's open, the backup halts with
  MEDIA_ERROR when it's continued, even on another tape. A backup also halts so, in place of a pause or
  success, if its open tape's file has been renamed or removed. That isn't held against it once the tape
  is closed, and nor is a copy over any earlier tape.
- A full or failing disk halts a backup with MEDIA_ERROR. Records since the last pause may then be
  lost, though `bytes_moved` counts them.
- A reset of the data connection halts a backup with CONNECT_ERROR. That, an abort and MOVER_CLOSE
  all drop the record that was waiting. MOVER_CLOSE gives CONNECT_CLOSED, as a finished backup does.
- A restore halts with CONNECT_CLOSED when its peer closes or resets the data connection, even with
  bytes left to send. Between reads, so does a peer's closing just its own side.
- README.md says when a restore's window gives the tape's place. Such a window gets PRECONDITION_ERR,
  at the start or the continue, if it puts the next tape or file before the end of the last one, or
  if its offset is neither a multiple of the record size nor where the restore already had the tape.
  So does an empty one that's set while the place isn't known.
- A tape that begins before the last one ended is refused even if that's true, since it looks like an
  old window sent again. The client can space it forward to where the last one ended.
- A cut just at a paused restore's place isn't a change of tape, and nor is damage to one entry beside
  it. But it is one if the entry before the place is cut or damaged, and no sound one follows the place.
  If the disk can't read those entries, the pause is a MEDIA_ERROR, or the continue gets IO_ERR.
- A rewind and then window (16, 8) give byte 16 if the tape was still at its start, since it hasn't
  moved. If a read had advanced it, they say that the tape's start is byte 16. That counts as an untrue
  place, and not as a breach of rule 2.
- A restore pauses with EOF at a file mark, and EOM after the last entry. A sound tape can lack its
  last mark, after a crash or if the client spaced back before it closed it.
- A record that's larger than the record size halts a restore with MEDIA_ERROR.

The library
- Only a file, or a link to one in the folder, counts as a tape. One that's gone stays in its place, and
  can be moved, until INITIALIZE ELEMENT STATUS or a restart. Meanwhile its drive's open gets IO_ERR.
- A new tape takes a slot even if it's open. One that's named like a drive takes one too, but isn't
  listed as a device, and only opens through a drive.
- A link has its own barcode and place. Neither it nor its tape is moved while the other is open, and
  nor is a tape that's open in a server that uses the folder without the library, apart from rule 13's
  exception.
- A library doesn't start if it can't save its places. A move or an INITIALIZE ELEMENT STATUS that
  can't gets IO_ERR and changes no place, though a restart before the next save may find it done.
- If a restart takes away the slot that a drive's tape came from, the robot gives no source for it.
- A copy of a closed drive's tape may replace it, and the drive keeps its counts of files and space. If
  its place isn't between two of the copy's entries, at the same block number, that counts as a cut. So
  does a damaged label just before the place, or a session that ends by a panic while it has the drive.

The robot
- Without a library, its requests and CONFIG_GET_SCSI_INFO get NOT_SUPPORTED_ERR.
- Data is cut to the shorter of the command's length and the request's `datain_len`. The request's
  flags, timeout and outgoing data are ignored, and so are bytes after the command's end.
- These are unsupported fields: any reserved bit, LUN or control bit, INQUIRY's other pages, a mode page
  other than 1Dh (even 3Fh), changeable or saved mode values, an arm other than 0, INVERT, an element
  type over 4, and DVCID.
- READ ELEMENT STATUS goes in order of address, from any start, and may find no elements. An empty
  element's barcode is zeros.
- A tape needn't be unloaded before it's moved out of a drive.

The blanking slot
- Rule 19 covers each tape that has a record of my backup, and a link to it or a copy of it. Another
  session may blank it, as it may overwrite it.
- A tape whose file is gone, or now leads outside the folder, gets 27/00, and no file is made. So does
  a write-protected tape that's already blank.
- The file is emptied in place, so every link to it is blank too, wherever the robot has that.
- A tape is blanked before its move is saved. So IO_ERR or a crash may leave it blank where it was,
  which in a drive counts as a cut, but never whole in the blanking slot.
- A restart that makes a slot the blanking slot also takes it away as a source. A source that was lost
  to the blanking slot doesn't come back at a restart without the option.
