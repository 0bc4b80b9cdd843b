# vtape

vtape lets you rehearse tape backups without owning a tape drive. It's a server that speaks version 4
of NDMP, the Network Data Management Protocol, and it keeps each virtual tape in an ordinary file. A
backup can pause and go on to another tape without losing or repeating a record.

Read [How you can lose data](#how-you-can-lose-data) before you point it at tapes that you care about.

## How it works
A tape holds a row of **records**, which are blocks of bytes, and **file marks**, which end one group
of records and begin the next. Closing a tape after a backup adds a file mark. As on a real tape,
writing anywhere erases all that follows.

Your backup program is the **client**. It signs in, opens a tape, and starts the **mover**, which is the
part of the server that carries the data. In a backup, the mover takes a stream of bytes from a second
TCP connection, the **data connection**, and writes it to the tape as records. In a restore, it sends
back the parts of that stream that the client asks for.

The mover only works inside a **window**, which is a range of the stream's bytes that the client sets.
It pauses at the window's edge or the tape's end, and a restore also pauses at a file mark. The client
is told which it was. It then sets a new window or opens the next tape, and tells the mover to continue.

Whenever a tape is written from its start, it gets a new **stamp**, which is a random number kept in
its file. That helps the server to tell apart tapes that have had the same name.

## Run a backup and a restore
You need Stet and Python 3. From the top of the project, build the server, make two blank tapes, and
start it. Each tape here holds 1,000,000 bytes.

    stet build
    mkdir -p data && touch data/mon.tape data/tue.tape
    export PASSWORD=$(python3 -c 'import secrets; print(secrets.token_hex(16))')
    TOKENS=ann:$PASSWORD tmp/main --listen 127.0.0.1:10000 --tapes data --capacity 1000000 &
    sleep 1

In the same shell, make a file that's too large for one tape. The example client backs it up over both
tapes, restores it, and compares the two. The last line stops the server.

    head -c 1500000 /dev/urandom > data/sample
    examples/rehearse.py 127.0.0.1:10000 ann data/sample mon tue
    kill $!

The client prints:

    backup paused at byte 655360: edge of window
    backup paused at byte 983040: end of tape
    backup paused at byte 1310720: edge of window
    restore paused at byte 655360: edge of window
    restore paused at byte 983040: file mark
    restore paused at byte 1310720: edge of window
    all 1500000 bytes match

To write a client of your own, start from `run_job` in examples/rehearse.py.

| Setting | Meaning |
|-|-|
| `TOKENS` | Who may sign in, as `USER:PASSWORD` pairs with commas between them. Each may use every tape |
| `--listen HOST:PORT` | Where clients connect. The mover listens on the same host, at a free port |
| `--tapes FOLDER` | The folder of tapes. A client opens `NAME.tape` as the device `NAME`. An empty file is a blank tape, and one that the server may not write is write-protected |
| `--capacity BYTES` | How many bytes of records a tape holds. The default is 1 GiB |
| `--data-servers IP[:PORT],…` | Where the mover may connect, and who besides the client may connect to it. List any third host that sends or receives the data. The default is none |
| `--drives N --slots M` | Together, they make the folder a library, with 1 to 16 drives and 1 to 1,000 slots |
| `--blank-slot ADDRESS` | Makes one of a library's slots, such as 1027, erase each tape that's moved to it. The default is none |

## Use a library
A library has slots that hold tapes, drives that read them, and a robot that moves tapes between the
two. The robot is the SCSI device `robot`, and the drives are the devices `drive0`, `drive1` and so on.
To the robot, drives are numbered from 256 and slots from 1024, and a tape's barcode is its name.

This runs the same job in `drive0`, with the robot changing the tapes:

    stet build
    mkdir -p data/library && touch data/library/mon.tape data/library/tue.tape
    export PASSWORD=$(python3 -c 'import secrets; print(secrets.token_hex(16))')
    TOKENS=ann:$PASSWORD tmp/main --listen 127.0.0.1:10001 --tapes data/library --capacity 1000000 \
      --drives 2 --slots 4 &
    sleep 1
    head -c 1500000 /dev/urandom > data/sample
    examples/robot.py 127.0.0.1:10001 ann data/sample mon tue
    kill $!

The client prints:

    loaded mon from slot 1024
    backup paused at byte 655360: edge of window
    backup paused at byte 983040: end of tape
    loaded tue from slot 1025
    backup paused at byte 1310720: edge of window
    loaded mon from slot 1024
    restore paused at byte 655360: edge of window
    restore paused at byte 983040: file mark
    loaded tue from slot 1025
    restore paused at byte 1310720: edge of window
    all 1500000 bytes match

The server saves which tape is where in the folder, as `library.places`. If that file is damaged, or
another server is running the library, it says so and doesn't start. If you delete the file, every tape counts as new.

## How you can lose data
- **Keep the server on a network that you trust.** Passwords and data travel in the clear, and a data
  connection has no sign-in. Any program at the client's address, or a listed one, can take a listening
  mover. Even one that only connects and closes is an empty backup, which erases the tape from where it stands.
- **Other sessions can overwrite or blank any tape that you've closed,** even while your backup is
  paused, and that backup still succeeds. Your records are only guarded from your own session, so a client
  that works the robot over a second connection has no such guard.
- **Blanking can't be undone.** It empties the file in place, so every link to it is blank too. That
  includes a snapshot made with `cp -l`.
- **A backup that you close early halts just as a finished one does,** with CONNECT_CLOSED. Check
  `bytes_moved` to tell them apart.
- **A restore believes what you say of its tapes.** A tape doesn't record which part of the stream it
  holds. Whenever you move or change the tape, set a window that starts at the tape's true place in the
  stream. With an untrue window, or the wrong tape after a file mark, you get wrong bytes and no error.
- **Give each tape its own name, and don't make new tapes by copying a written one.** If a copy of a
  tape takes its name in a restore's pause, it can pass for the original, and you get wrong bytes. So
  can another old tape, from before tapes had stamps, that has the same first record.
- **Close a tape before you replace or rename its file.** Otherwise a backup that's using it fails.
- **Let a restore's receiver finish reading before you disconnect or start another job.** One that's
  still behind may get a reset in place of the rest.
- **Keep a backup's sender open through a long pause.** If it closes with bytes unsent, its own system
  drops them after some minutes, and the backup fails.
- **Don't go back to a version from before stamps.** It takes a stamped tape for a damaged one.

[NOTES.md](NOTES.md) has the exact rules.

## What's proved and what's only tested
Each proof is about one request, or one step of the mover. That the steps join up over a whole job is
only tested. So are the sockets, reading a request, and turning its result into a reply or a notice.

- **Backups.** Each byte that arrives is written once and in order, or is in the one record that's
  waiting. A record goes to the tape whole and inside the window, and only the last is short. A backup
  finishes only when all of its stream is written.
  *Only tested:* that a write leaves the tape's earlier records alone.
- **A backup's tapes.** A backup only reports a pause or success after a check of its tape's stamp and
  last bytes. At the end of a tape or the stream, all that followed has been erased first. A write in a
  pause, a continue, and blanking by the same session only go ahead once a search has found none of the
  backup's stamped records in the way.
  *Only tested:* that the check finds a tape that was copied over this one, that records carry the stamp
  that's searched for, cut or damaged tapes, and the mark that a close adds.
- **Restores.** A restore sends the stream's own bytes, only those that are inside both your read and
  your window, and moves on by just what it sent. That supposes that you've told the truth about where
  the tape is, and that its file doesn't change until you next do. It takes the tape's place from your
  windows as NOTES.md says.
  *Only tested:* noticing that a tape has been changed or rewritten, finding damage by its checksums,
  and that the receiver gets all that was sent.
- **Pauses.** A backup pauses exactly when the window or the tape has no room for what's next. A restore
  pauses when the next byte is outside the window, or before where you put the tape. If you've told the
  truth, it otherwise pauses only for a file mark or a tape's end that's in the way. The notice gives the
  reason and the next byte's offset, unless a media error takes its place.
  *Only tested:* a client's own spacing and rewinding, and the count of the room that's left after those.
- **States.** A request to the tape or the mover is refused for its state exactly when that state is
  wrong. A request that fails changes neither the session nor a tape, unless it's a sign-in or gets IO_ERR.
- **Syncing.** A tape request only succeeds once what it wrote or erased is synced to the disk. The
  mover only announces a pause, or any halt but a media error, once its records are synced.
  *Only tested:* that what's synced survives crashes and bad disks.
- **The library.** No tape is in two places, and no place has two tapes. A move disturbs no other tape,
  and is saved before it succeeds. A drive opens only the tape that's in it. The robot moves no tape
  that's noted as open.
  *Only tested:* that a tape stays noted until it's closed, links, that opens and moves take turns, which
  slots new tapes get, the robot's reports, reading the places back, and where a drive's tape stands.
- **Blanking.** A move to the blanking slot only succeeds once the tape's file has been emptied and
  synced. No other move alters a tape, and one that gets CHECK CONDITION moves and erases nothing.
  *Only tested:* which tapes are refused, and that a crash or a bad disk leaves a tape whole or blank.
- **Access.** No request reaches a tape, the mover or the robot before sign-in. A tape is only opened
  once its file is locked. A listening mover only takes a peer at the client's address or a listed one.
  *Only tested:* that the lock keeps others out, and reading those addresses.

The rest is only tested, with random jobs and simulated faults, and by scripts on real files and sockets.
Nobody has tried a real power cut, two hosts, or a real backup product. NDMP's and SCSI's numbers and
rules were written from memory.

## Messages
| Interface | Built | Left out |
|-|-|-|
| CONNECT | OPEN, CLIENT_AUTH (text), CLOSE | SERVER_AUTH, MD5 and anonymous sign-in, versions 2 and 3 |
| CONFIG | GET_SERVER_INFO, GET_AUTH_ATTR, GET_CONNECTION_TYPE, GET_TAPE_INFO, and in a library GET_SCSI_INFO | Host, backup type and file system information, and extensions |
| SCSI | In a library: OPEN, CLOSE, GET_STATE, EXECUTE_CDB | RESET_DEVICE |
| The robot's commands | TEST UNIT READY, INQUIRY, MODE SENSE(6) for page 1Dh, INITIALIZE ELEMENT STATUS, MOVE MEDIUM, READ ELEMENT STATUS | All others |
| TAPE | OPEN, CLOSE, GET_STATE, MTIO (all eight operations), WRITE, READ | EXECUTE_CDB |
| MOVER | GET_STATE, LISTEN, CONNECT, SET_RECORD_SIZE, SET_WINDOW, READ, CONTINUE, CLOSE, ABORT, STOP | Data connections other than TCP over IPv4 |
| NOTIFY | CONNECTION_STATUS, MOVER_PAUSED, MOVER_HALTED | The notice of a shutdown |
| DATA, FH, LOG | | All |

## The code
| In src/ | What it has |
|-|-|
| main, talk, session | The settings, a connection's loop, and its sign-in |
| message, request, reply, refusal, xdr | The wire format |
| device, shelf | The tape interface, and the folder of tapes |
| tape, tape/, layout | An open tape, down to the bytes in its file. tape/sameness explains how tapes are told apart |
| mover, backup, restore, span | The mover's rules, which do no I/O |
| pump, transfer, link | The mover interface, which applies those rules to a tape and a data connection |
| robot, scsi | The SCSI interface, and the robot's commands |
| library, places, ledger | What a library's sessions share, the rules for which tape is where, and their file |
| *.tests, sameness/ | The tests, by subject. Their shared helpers are in client, scene and reels |

`stet prove` checks the claims, and `stet test --scripts` runs the tests and the scripts in test/.
`PROGRAM=tmp/main slow/waiting_receiver.py` is run by hand, since it takes seven minutes.
