# vtape

An NDMP version 4 tape and mover server that keeps each virtual tape in an ordinary file, so that
you can rehearse tape jobs without a drive. At a window's edge or a tape's end the mover pauses and
says which it was. Given a new window or tape, it goes on without losing or repeating a record.

## Running it
A tape is a file `NAME.tape`, which clients open as the device `NAME`. An empty file is a blank tape.

    stet build
    mkdir -p data && touch data/mon.tape data/tue.tape
    export PASSWORD=$(python3 -c 'import secrets; print(secrets.token_hex(16))')
    TOKENS=ann:$PASSWORD tmp/main --listen 127.0.0.1:10000 --tapes data --capacity 1000000 &

Once it says that it's listening, the example client can back a file up over both tapes, and restore it:

    head -c 1500000 /dev/urandom > data/sample
    examples/rehearse.py 127.0.0.1:10000 ann data/sample mon tue

That prints:

    backup paused at byte 655360: edge of window
    backup paused at byte 983040: end of tape
    backup paused at byte 1310720: edge of window
    restore paused at byte 655360: edge of window
    restore paused at byte 983040: file mark
    restore paused at byte 1310720: edge of window
    all 1500000 bytes match

| Setting | Meaning |
|-|-|
| `TOKENS` | Who may sign in, as `USER:PASSWORD` pairs with commas between them. Each may use every tape |
| `--listen HOST:PORT` | Where clients connect. The mover listens on the same host, at a free port |
| `--tapes FOLDER` | The folder of tapes. A file that the server may not write is write-protected |
| `--capacity BYTES` | How many bytes of records a tape holds. The default is 1 GiB |
| `--data-servers IP[:PORT],…` | Where MOVER_CONNECT may connect. The default is nowhere |

NDMP sends passwords and data in the clear, and a listening mover takes whoever connects to it
first. So keep the server on a network that you trust.

## Where a restore takes the tape to be
A tape doesn't record which part of the stream it holds, so the server can't check what you say of
its place. If that's untrue, you get the wrong bytes with no error. A window that isn't empty is
taken to say "the tape is now at this offset" in three cases:

- The restore starts with it.
- You set it in a pause in which you also move or change the tape, in either order. A tape that ends
  a pause just where it began hasn't moved.
- You set it while the place isn't known. That's after you start with a window of length 0, or move
  or change the tape without setting a longer one.

If you set several such windows in one pause, the last counts. The place is then known, as it is once
the mover has read or skipped a record, and stays known until you move or change the tape. Until
then, a new window only changes which bytes may be sent, and may begin inside a record. The mover
seeks by itself, but pauses with SEEK for bytes before the place where you last put the tape.

A tape that you move or change with no new window goes on where the last one stopped.

A tape is known by its name and its first record. So if you replace or rewrite a tape's file in a
pause, that's a change of tape, unless the new one begins with the same record.

## Messages
| Interface | Built | Left out |
|-|-|-|
| CONNECT | OPEN, CLIENT_AUTH (text), CLOSE | SERVER_AUTH, MD5 and anonymous sign-in, versions 2 and 3 |
| CONFIG | GET_SERVER_INFO, GET_AUTH_ATTR, GET_CONNECTION_TYPE, GET_TAPE_INFO | Host, backup type, file system and SCSI information, and extensions |
| TAPE | OPEN, CLOSE, GET_STATE, MTIO (all eight operations), WRITE, READ | EXECUTE_CDB |
| MOVER | GET_STATE, LISTEN, CONNECT, SET_RECORD_SIZE, SET_WINDOW, READ, CONTINUE, CLOSE, ABORT, STOP | Data connections other than TCP over IPv4 |
| NOTIFY | CONNECTION_STATUS, MOVER_PAUSED, MOVER_HALTED | The notice of a shutdown |
| DATA, SCSI, FH, LOG | | All |

A request that's left out gets NOT_SUPPORTED_ERR, and a version, a way to sign in or an address type
gets ILLEGAL_ARGS_ERR. The server has only been tried with this project's own two clients, and not
with a real backup product. NOTES.md lists the choices that a client would notice.

## What's proved
- **Backups.** The bytes that a backup has taken in are those that it has written, in order, followed
  by at most one waiting record. That record goes to the tape whole, only inside the window, and
  counts as written exactly when the tape takes it. It's short only if the stream has ended.
- **Restores.** A restore sends only bytes that are inside both the read and the window, and moves on
  by exactly what was sent. They're the right bytes if the record came from the right place on the
  tape. A restore that starts with a window that isn't empty takes its offset as the known place.
  Setting a window never changes a known place, and nor does continuing with the tape where the mover
  paused. Recording where it paused, placing a tape in any other case, and seeking are only tested.
- **States.** A mover command that the table of states doesn't allow fails, and any mover request that
  fails leaves the mover as it was. While the mover listens or is active, no tape request but
  GET_STATE reaches the drive. No request reaches the drive or the mover before sign-in.
- **Syncing.** TAPE_WRITE confirms a record, and the mover announces a pause or a halt other than a
  media error, only after the tape's sync has succeeded.

Each record's checksum is checked whenever it's read.

The rest is only tested. That includes the wire format, passwords, the tape file with its positioning,
capacity and lock, the reason given for a pause, that a sync survives crashes and bad disks, and that
a whole restore matches its backup.

## The code
| In src/ | What it has |
|-|-|
| main, talk, session | The settings, a connection's loop, and its sign-in |
| message, request, reply, refusal, xdr | The wire format |
| shelf, drive, tape, layout | The tape interface, down to the bytes in the file |
| mover, backup, restore, span | The mover's rules, which do no I/O |
| pump, transfer, link | The mover interface, which applies those rules to a tape and a data connection |
