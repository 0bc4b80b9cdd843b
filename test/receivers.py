#!/usr/bin/env python3
"""Ends restores whose receivers are behind. A scene can't tell a reset from a clean end."""
import contextlib
import itertools
import os
import pathlib
import random
import socket
import subprocess
import sys
import time

sys.dont_write_bytecode = True
sys.path.insert(0, str(pathlib.Path(__file__).resolve().parent.parent / "examples"))
import rehearse as ndmp
from rehearse import BACKUP, RESTORE, span, words

PORT = int(os.environ["PORT"])
PASSWORD = os.urandom(16).hex()
STREAM = random.Random(1).randbytes(20 << 20)
RECORD_SIZES = [1000, 1 << 20]
SHORT = 200_000  # The two systems buffer this much between them, but the receiver's alone doesn't.


def bytes_moved(client):
    return int.from_bytes(client.call(ndmp.MOVER_GET_STATE)[24:32], "big")


def connect(client):
    """Has the mover call a receiver, and returns the data connection."""
    with socket.create_server(("127.0.0.1", 0)) as listener:
        port = listener.getsockname()[1]
        client.call(ndmp.MOVER_CONNECT, words(RESTORE, ndmp.TCP, 1, 0x7F000001, port, 0))
        data = listener.accept()[0]
    data.settimeout(60)
    return data


def listen(client):
    return client.listen(RESTORE)


# Each of these leaves the mover somewhere in a restore.

def before_any_read(client):
    pass


def between_reads(client):
    client.call(ndmp.MOVER_READ, span(0, SHORT))
    while bytes_moved(client) < SHORT:
        time.sleep(0.01)


def paused(client):
    client.call(ndmp.MOVER_READ, span(0, len(STREAM)))
    assert client.news() == ("edge of window", SHORT)


def sending(client):
    client.call(ndmp.MOVER_READ, span(0, len(STREAM)))


def blocked(client):
    sending(client)
    time.sleep(0.3)


def blocked_and_polled(client):
    sending(client)
    count = None
    while count != (count := bytes_moved(client)):
        time.sleep(0.1)


def end_restore(client, start, stage, request):
    """Returns the data connection, and how many bytes the mover counted."""
    client.open("a", RESTORE)
    client.call(ndmp.MOVER_SET_WINDOW, span(0, SHORT if stage is paused else len(STREAM)))
    data = start(client)
    stage(client)
    client.call(request)
    assert client.news() == ("aborted" if request == ndmp.MOVER_ABORT else "connection closed", None)
    count = bytes_moved(client)
    client.end_job()
    return data, count


def every_counted_byte_arrives_and_then_a_clean_end(client):
    stages = [before_any_read, between_reads, paused, sending, blocked, blocked_and_polled]
    endings = [(paused, ndmp.MOVER_CLOSE)] + [(stage, ndmp.MOVER_ABORT) for stage in stages]
    for start, (stage, request) in itertools.product([listen, connect], endings):
        data, count = end_restore(client, start, stage, request)
        try:
            client.call(ndmp.MOVER_LISTEN, words(RESTORE, ndmp.TCP))
            sys.exit("a job started with no tape")
        except ndmp.Refused:
            pass

        # A socket that the server had closed would answer this with a reset. That drops its unsent
        # bytes at once, as the system does by itself after some minutes.
        data.sendall(b"?")
        time.sleep(0.05)
        with data, data.makefile("rb") as restored:
            assert restored.read() == STREAM[:count], (start.__name__, stage.__name__)


def count_sockets():
    count = 0
    for file in pathlib.Path(f"/proc/{server.pid}/fd").iterdir():
        with contextlib.suppress(FileNotFoundError):
            count += os.readlink(file).startswith("socket:")
    return count


def no_socket_outlasts_the_next_job_or_the_session(client, idle):
    """`idle` is how many sockets the server had before this client's first job."""
    receivers = []
    for start in [listen, connect, listen]:
        receivers.append(end_restore(client, start, paused, ndmp.MOVER_CLOSE)[0])
        assert count_sockets() == idle + 1

    # A mover that had no peer leaves no listener behind either.
    client.open("a", RESTORE)
    client.call(ndmp.MOVER_LISTEN, words(RESTORE, ndmp.TCP))
    client.call(ndmp.MOVER_ABORT)
    assert client.news() == ("aborted", None)
    client.end_job()
    assert count_sockets() == idle

    receivers.append(end_restore(client, listen, paused, ndmp.MOVER_CLOSE)[0])
    client.socket.shutdown(socket.SHUT_WR)
    deadline = time.monotonic() + 30
    while count_sockets() != idle - 1:
        assert time.monotonic() < deadline
        time.sleep(0.05)

    # Receivers that don't wait long still get their bytes.
    for data in receivers:
        assert data.makefile("rb").read() == STREAM[:SHORT]


os.mkdir("tapes")
pathlib.Path("tapes/a.tape").touch()
server = subprocess.Popen(
    [os.environ["PROGRAM"], f"--listen=127.0.0.1:{PORT}", "--tapes=tapes", "--data-servers=127.0.0.1"],
    env={**os.environ, "TOKENS": f"ann:{PASSWORD}"},
    stdout=subprocess.PIPE,
)
try:
    assert server.stdout.readline().startswith(b"listening on")
    session = ndmp.Client(("127.0.0.1", PORT), "ann", PASSWORD)
    idle_sockets = count_sockets()
    for record_size in RECORD_SIZES:
        session.call(ndmp.MOVER_SET_RECORD_SIZE, words(record_size))
        ndmp.run_job(session, BACKUP, STREAM, ["a"], 2**64 - 1, print)
        every_counted_byte_arrives_and_then_a_clean_end(session)
    no_socket_outlasts_the_next_job_or_the_session(session, idle_sockets)
finally:
    server.kill()
