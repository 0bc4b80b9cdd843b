# vtape

An NDMP version 4 tape and mover server that keeps each virtual tape in an ordinary file, so that
you can rehearse tape jobs without a drive. At a window's edge or a tape's end the mover pauses and
says which it was. Given a new window or tape, it goes on without losing or repeating a record.
The tapes can also be a library, with drives and a robot.

## Running it
A tape is a file `NAME.tape`, which clients open as the device `NAME`. An empty file is a blank tape.

    stet build
    mkdir -p data && touch data/mon.tape data/tue.tape
    export PASSWORD=$(python3 -c 'import secrets; print(secrets.token_hex(16))')
    TOKENS=ann:$PASSWORD tmp/main --listen 127.0.0.1:10000 --tapes data --capacity 1000000 &

Once it says that it's listening, the example client can back a file up over both tapes, and restore it:

    head -c 1500000 /dev/urandom > data/sample
    examples/rehearse.py 127.0.0.1:10000 ann data/sample mon tue

That prints:

    backup paused at byte 655360: edge of window
    backup paused at byte 983040: end of tape
    backup paused at byte 1310720: edge of window
    restore paused at byte 655360: edge of window
    restore paused at byte 983040: file mark
    restore paused at byte 1310720: edge of window
    all 1500000 bytes match

| Setting | Meaning |
|-|-|
| `TOKENS` | Who may sign in, as `USER:PASSWORD` pairs with commas between them. Each may use every tape |
| `--listen HOST:PORT` | Where clients connect. The mover listens on the same host, at a free port |
| `--tapes FOLDER` | The folder of tapes. A file that the server may not write is write-protected |
| `--capacity BYTES` | How many bytes of records a tape holds. The default is 1 GiB |
| `--data-servers IP[:PORT],…` | Where MOVER_CONNECT may connect, and who besides the client may connect to a listening mover. The default is none |
| `--drives N --slots M` | Together, they make the folder a library, with 1 to 16 drives and 1 to 1,000 slots |
| `--blank-slot ADDRESS` | Makes one of a library's slots, such as 1027, blank each tape that's moved to it. The default is none |

A listening mover takes a connection only from the IP address that the client's own connection comes
from, or one that `--data-servers` lists, whatever its port. So a data server on a third host needs
listing. Any other connection is dropped and logged, and the mover goes on listening.

A data connection has no sign-in, so anyone at an allowed address is trusted. Even one that only connects
and closes is an empty backup, which erases the tape from where it stands. NDMP also sends passwords
and data in the clear, so keep the server on a network that you trust.

## A library, with drives and a robot
With `--drives` and `--slots`, a client can keep to a drive, and have the robot change its tapes:

    stet build
    mkdir -p data/library && touch data/library/mon.tape data/library/tue.tape
    export PASSWORD=$(python3 -c 'import secrets; print(secrets.token_hex(16))')
    TOKENS=ann:$PASSWORD tmp/main --listen 127.0.0.1:10001 --tapes data/library --capacity 1000000 \
      --drives 2 --slots 4 &

Once it's listening, this backs a file up over both tapes in `drive0`, and restores it:

    head -c 1500000 /dev/urandom > data/sample
    examples/robot.py 127.0.0.1:10001 ann data/sample mon tue

At each change of tape, it unloads and closes the drive, moves that tape to its slot and the next one
to the drive, opens the drive, and continues. It prints:

    loaded mon from slot 1024
    backup paused at byte 655360: edge of window
    backup paused at byte 983040: end of tape
    loaded tue from slot 1025
    backup paused at byte 1310720: edge of window
    loaded mon from slot 1024
    restore paused at byte 655360: edge of window
    restore paused at byte 983040: file mark
    loaded tue from slot 1025
    restore paused at byte 1310720: edge of window
    all 1500000 bytes match

**Places.** The arm is element 0, drives count from 256, and slots from 1024. A tape's barcode is its
name. At start and at INITIALIZE ELEMENT STATUS, closed tapes whose files are gone leave. New tapes
then fill the lowest empty slots in byte order of name, skipping the blanking slot and those that the
drives' tapes came from. A tape stays outside, and is logged, if there's no room or its name isn't 1 to
32 printable ASCII characters without spaces.

The places are saved in the folder, as `library.places`. If you restart with fewer drives or slots, a
tape whose element is gone counts as new. The server says why and doesn't start if another is running
the library, or if that file is damaged. Delete the file, and every tape counts as new.

**The robot** is the SCSI device `robot`, which one session has at a time, whatever its tape and mover
are doing. It's a medium changer with TEST UNIT READY, INQUIRY, MODE SENSE(6) for page 1Dh, INITIALIZE
ELEMENT STATUS, MOVE MEDIUM and READ ELEMENT STATUS. A refused command gets NO_ERR, CHECK CONDITION and
ILLEGAL REQUEST, with the first of these codes that applies:

| Code | Meaning |
|-|-|
| 20/00 | The command is unknown |
| 24/00 | It's short, or has a field that isn't supported |
| 21/01 | The source or destination is no slot or drive |
| 3B/0E | The source is empty |
| 3B/0D | The destination is full |
| 53/02 | A session has the tape open. A write-protected one is missed if that's in another server, or its file has been renamed |
| 27/00 | The destination is the blanking slot, and the tape may not be blanked: it's write-protected, its file is gone, or it has records of your own backup, which hasn't halted |

**The drives** are `drive0`, `drive1` and so on, which outrank tapes of those names. One session has
each at a time. A tape in a drive gets DEVICE_BUSY_ERR under its own name, and any other still opens
by name, at its start.

- A drive's tape is at its start after a move or a restart. Otherwise it stays where it was closed,
  for any session.
- An empty drive's open gets NO_TAPE_LOADED_ERR. So does an unloaded one's, until the robot reloads it
  or the server restarts.
- If a closed drive's tape stands past its start, and its file is replaced by another tape or cut
  before that place, opening gets IO_ERR until a move or a restart.
- The rules below hold through drives. They go by the tape, and never by the drive's name.

**The blanking slot** is the one that `--blank-slot` names. A move there, from a slot or a drive, empties
the tape's file, even if it's damaged, and logs the tape's name. That can't be undone. The tape keeps
its barcode, and can be moved on or opened by name like any other.

- Only a move blanks. A tape that's in the slot at a start, or is written by name there, keeps what it holds.
- The robot gives no source for a drive's tape that last came from that slot.
- If the disk fails, the move gets IO_ERR. After that, or a crash before the answer, the tape is either
  whole or blank.

## A paused backup keeps its records
While your backup is paused, its tape may stand before a record that it wrote, as when you open a
full tape again. There, MOVER_CONTINUE, writing a record and writing file marks get PRECONDITION_ERR.
Nothing is erased, and the mover stays paused. That holds for each tape that the backup has used, old
or new, and for a link to it or a copy of it. Moving such a tape to the blanking slot gets 27/00,
in a pause or after you continue.

You can still read and space there, and write anywhere after the backup's last record on that tape. A
tape whose file has been emptied, or replaced by another tape, is accepted. Once the mover halts, you
may overwrite anything. **Other sessions aren't held back:** they can overwrite or blank any tape that
you've closed.

## Where a restore takes the tape to be
A tape doesn't record which part of the stream it holds, so the server can't check what you say of
its place. If that's untrue, you get the wrong bytes with no error. A window that isn't empty is
taken to say "the tape is now at this offset" in three cases:

- The restore starts with it.
- You set it in a pause in which you also move or change the tape, in either order. A tape that ends
  a pause just where it began hasn't moved.
- You set it while the place isn't known. That's after you start with a window of length 0, or move
  or change the tape without setting a longer one.

If you set several such windows in one pause, the last counts. The place is then known, as it is once
the mover has read or skipped a record, and stays known until you move or change the tape. Until
then, a new window only changes which bytes may be sent, and may begin inside a record. The mover
seeks by itself, but pauses with SEEK for bytes before the place where you last put the tape.

A tape that you move or change with no new window goes on where the last one stopped. But after an
EOM pause, the last one's file may have been emptied or cut short. MOVER_CONTINUE then gets
PRECONDITION_ERR until you set a window.

## A restore's receiver may wait
Once you close or abort a restore, its receiver gets every byte that `bytes_moved` counts, and then a
clean end, however long it waits. No notice or request waits for it, and you can stop the mover and
close the tape.

**That holds until your session ends or starts another job.** The server then closes the data connection.
A receiver that's still behind gets a reset in place of the rest: after some minutes, or at once if you
aborted the mover partway through a send.

## Which tapes are the same
A tape gets a random stamp whenever it's written from its start, and is known by its name, that stamp
and its first record. So if you move or copy another tape's file into place in a pause, or rewrite the
tape, that's a change of tape, whatever its records. It's one too if the record or mark on either side
of the place where a restore paused is erased and written again in that pause, by any session and with
any bytes. A write further along isn't, and nor is an append. Touching the file changes nothing.

Close a tape before you replace its file. If you copy over an open one, reading or writing it is an
error, and a backup halts with MEDIA_ERROR before it next pauses or finishes.

There are two limits, where a replacement that stands at the same place passes for the tape before it.
Its window is then ignored, and you can get wrong bytes. Giving each tape its own name avoids both.

- **Old tapes,** which were begun before tapes had stamps, still open, restore and take appends. But
  where its entries are old, one is known only by its name and its first record.
- **Copies of one tape** stay the same tape at a place whose entries on both sides were copied,
  whatever is written to each further along. So label each tape by itself, and don't copy a labeled one.

Earlier versions of the server take a stamped entry for damage.

## Messages
| Interface | Built | Left out |
|-|-|-|
| CONNECT | OPEN, CLIENT_AUTH (text), CLOSE | SERVER_AUTH, MD5 and anonymous sign-in, versions 2 and 3 |
| CONFIG | GET_SERVER_INFO, GET_AUTH_ATTR, GET_CONNECTION_TYPE, GET_TAPE_INFO, and in a library GET_SCSI_INFO | Host, backup type and file system information, and extensions |
| SCSI | In a library: OPEN, CLOSE, GET_STATE, EXECUTE_CDB | RESET_DEVICE |
| TAPE | OPEN, CLOSE, GET_STATE, MTIO (all eight operations), WRITE, READ | EXECUTE_CDB |
| MOVER | GET_STATE, LISTEN, CONNECT, SET_RECORD_SIZE, SET_WINDOW, READ, CONTINUE, CLOSE, ABORT, STOP | Data connections other than TCP over IPv4 |
| NOTIFY | CONNECTION_STATUS, MOVER_PAUSED, MOVER_HALTED | The notice of a shutdown |
| DATA, FH, LOG | | All |

A request that's left out gets NOT_SUPPORTED_ERR, and a version, a way to sign in or an address type
gets ILLEGAL_ARGS_ERR. NDMP's and SCSI's numbers and rules were written from memory. The server has only
been tried with this project's own two clients, and not with a real backup product. NOTES.md lists the
choices that a client would notice.

## What's proved
Each proof is about one request or one step of the mover. That they join up over a whole job is only
tested. So is reading your request, and turning its result into the reply or notice that you get. For
the robot, that includes which places a move names, and whether you're told that it worked or failed.

- **Backups.** Each byte that a backup has received was written once, in order, or is in the one
  record that's waiting. A record goes to the tape whole, only inside the window, and counts as
  written exactly when the tape takes it. It's short only if the stream has ended. A backup finishes
  only when all of the stream is written. It starts at your window's offset, with your record size,
  and only at a multiple of that. In a pause it accepts any window of whole records from where it
  stands, and any tape that it can write, unless the next rule refuses that tape.
  - Only tested: that a write leaves the tape's earlier records alone.
- **A backup's tape at a notice.** A backup only reports EOM or success once its tape has been cut where
  it stands, and synced. No other notice cuts or writes a tape. It only reports a pause or success once
  the file has been checked, after a sync, for the tape's stamp and the bytes that were noted at its end.
  - Only tested: that this check finds any other tape that was copied over it, that a touch passes it,
    the same check when a paused backup's tape is closed, and the mark that a close then adds.
- **A paused backup's records.** A backup notes where its last record went, for each time that a tape
  was opened. In a pause, a write or a continue only goes ahead once the rest of the tape has been
  searched for those records. The search finds any that's still there with the stamp that was noted.
  - Only tested: that a record is written with that stamp, tapes that were cut or damaged, that the
    mark which a close adds erases nothing, and that no other write is refused.
- **Restores.** A restore sends the stream's own bytes for your read, however it has read, skipped,
  gone back or paused, and whatever the records' sizes. That supposes two things: the records from
  where you put the tape to its next file mark are the stream's bytes from the place that you gave,
  and the tape's file doesn't change until the restore next takes a place from you. It sends only
  what's inside both the read and the window, and moves on by exactly what was sent.
  - Only tested: finding damage. Each record's checksum is checked whenever it's read. So is that the
    receiver gets all that was sent, and then a clean end.
- **A tape's place.** A pause records where the tape really is. A restore takes its tape to be where
  "Where a restore takes the tape to be" says, and nothing else shifts a known place. A place at a
  multiple of the record size is accepted, unless it's earlier than an EOF or EOM that the restore
  has just paused at. After an EOM pause, it never goes on with a moved or changed tape without a window.
  It only continues once the entries beside its pause's place have been looked at again.
  - Only tested: noticing that a tape has changed under the same name, or been rewritten beside that place.
- **Pauses.** A backup pauses with EOW exactly when it has bytes that the window has no room for, and
  with EOM exactly when a record is due that the tape has no room for. A restore pauses with SEEK
  exactly when the next byte is outside the window, or before where you put the tape. If you've told
  the truth, it pauses with EOF or EOM only when a file mark or the end of the tape's file is in the
  way of that byte. The notice is made from that reason and the next byte's offset, unless a media
  error takes its place.
  - Only tested: the count of how much a tape holds after it's been spaced or rewound.
- **States.** A request to the tape or the mover is refused for its state exactly when that state is
  wrong for it. No request that fails changes the session, or writes to or cuts a tape, apart from a
  sign-in and one that gets IO_ERR, which may have been partly done. While the mover listens or is
  active, no tape request changes the drive.
- **Syncing.** A tape request succeeds only once all that it wrote or erased is synced to the disk. The
  mover announces a pause, or a halt other than a media error, only once its records are synced. A
  sync that fails unloads the tape, and fails the request or halts the mover with MEDIA_ERROR.
  - Only tested: that what's synced survives crashes and bad disks.
- **The library.** No tape is in two places, no place has two tapes, and each place is a slot or a
  drive. A move takes one tape to an empty place and disturbs no other. It's saved before it succeeds,
  and before any session can see it. INITIALIZE ELEMENT STATUS leaves each tape that it finds in the
  folder, or finds open, where it was. A drive opens only the tape that's in it, and that tape isn't
  opened by name. Each tape that's opened is noted as open, and the robot moves none that's noted.
  - Only tested: finding which tapes are in the folder or open, that a tape stays noted until it's
    closed, that links are noticed, and that opens and moves take turns. So are reading the places
    back after a crash, the robot's report of them, which slots new tapes get, and where a drive's
    tape stands when it's opened.
- **Blanking.** A move to the blanking slot is only saved, and only succeeds, once its tape's file has
  been emptied and synced. It opens no other tape. A move to any other place neither writes to nor
  cuts a tape. A command that the robot refuses with one of its codes moves nothing and erases nothing.
  No new tape takes the blanking slot, and it's never a tape's source. Until your backup halts, your
  session only blanks a tape once the search above, from the tape's start, has found none of its records.
  - Only tested: that a blanked tape stays blank after a crash, that a failed move leaves it whole or
    blank, which tapes get 27/00, reading the option, and the log.
- **Access.** No request reaches a drive, the robot, the mover or the list of tapes before sign-in,
  which takes a password that the server library accepts for that user. A tape is only opened once a
  lock on its file has been taken. A listening mover moves no data until a peer connects from an
  address that it trusts, and it trusts just the client's and the listed ones.
  - Only tested: that the lock keeps others out, and reading those addresses from the sockets and the list.

The rest is only tested. That includes the sockets, a client's own spacing and rewinding, and that a
whole restore matches its backup. Tests with random input restore any parts of backups of many sizes,
across tapes, with short last records and in any order.

A receiver that waits for seven minutes is tried by `PROGRAM=tmp/main slow/waiting_receiver.py`, which
`stet test --scripts` doesn't run.

## The code
| In src/ | What it has |
|-|-|
| main, talk, session | The settings, a connection's loop, and its sign-in |
| message, request, reply, refusal, xdr | The wire format |
| shelf, drive, tape, layout | The tape interface, down to the bytes in the file |
| mover, backup, restore, span | The mover's rules, which do no I/O |
| pump, transfer, link | The mover interface, which applies those rules to a tape and a data connection |
| robot, scsi | The SCSI interface, and a medium changer's commands |
| library, places, ledger | What a library's sessions share, the rules for its places, and their file |
