#!/usr/bin/env -S python3 -B
"""Tries each way that a data connection ends. A scene can't tell a reset from a clean end."""
import contextlib
import itertools
import random
import socket
import sys
import time

from harness import (
    BACKUP, ENDLESS, EOF_ERR, EOM_ERR, FORWARD_FILES, MIB, RESTORE, Client, Server, blank_tapes,
    ndmp, refusal, run_checks, span, words)

STREAM = random.Random(1).randbytes(20 * MIB)
RECORD_SIZES = [1000, MIB]
SHORT = 200_000  # The two systems buffer this much between them, but the receiver's alone doesn't.


# Each of these leaves the mover somewhere in a restore.

def before_any_read(client):
    pass


def between_reads(client):
    client.call(ndmp.MOVER_READ, span(0, SHORT))
    while client.mover_state().bytes_moved < SHORT:
        time.sleep(0.01)


def paused(client):
    client.call(ndmp.MOVER_READ, span(0, len(STREAM)))
    assert client.news() == ("edge of window", SHORT)


def sending(client):
    client.call(ndmp.MOVER_READ, span(0, len(STREAM)))


def blocked(client):
    sending(client)
    time.sleep(0.3)


def blocked_and_polled(client):
    sending(client)
    count = None
    while count != (count := client.mover_state().bytes_moved):
        time.sleep(0.1)


def end_restore(client, start, stage, request):
    """Returns the data connection, and how many bytes the mover counted."""
    client.open("a", RESTORE)
    client.call(ndmp.MOVER_SET_WINDOW, span(0, SHORT if stage is paused else len(STREAM)))
    data = start(client, RESTORE)
    stage(client)
    client.call(request)
    assert client.news() == ("aborted" if request == ndmp.MOVER_ABORT else "connection closed", None)
    count = client.mover_state().bytes_moved
    client.end_job()
    return data, count


def every_counted_byte_arrives_and_then_a_clean_end(client):
    stages = [before_any_read, between_reads, paused, sending, blocked, blocked_and_polled]
    endings = [(paused, ndmp.MOVER_CLOSE)] + [(stage, ndmp.MOVER_ABORT) for stage in stages]
    for start, (stage, request) in itertools.product([Client.listen, Client.connect], endings):
        data, count = end_restore(client, start, stage, request)
        assert refusal(client.listen, RESTORE), "a job started with no tape"

        # A socket that the server had closed would answer this with a reset. That drops its unsent
        # bytes at once, as the system does by itself after some minutes.
        data.sendall(b"?")
        time.sleep(0.05)
        with data, data.makefile("rb") as restored:
            assert restored.read() == STREAM[:count], (start.__name__, stage.__name__)


def no_socket_outlasts_the_next_job_or_the_session(server, client, idle):
    """`idle` is how many sockets the server had before this client's first job."""
    receivers = []
    for start in [Client.listen, Client.connect, Client.listen]:
        receivers.append(end_restore(client, start, paused, ndmp.MOVER_CLOSE)[0])
        assert server.count_sockets() == idle + 1

    # A mover that had no peer leaves no listener behind either.
    client.open("a", RESTORE)
    client.call(ndmp.MOVER_LISTEN, words(RESTORE, ndmp.TCP))
    client.call(ndmp.MOVER_ABORT)
    assert client.news() == ("aborted", None)
    client.end_job()
    assert server.count_sockets() == idle

    receivers.append(end_restore(client, Client.listen, paused, ndmp.MOVER_CLOSE)[0])
    client.socket.shutdown(socket.SHUT_WR)
    deadline = time.monotonic() + 30
    while server.count_sockets() != idle - 1:
        assert time.monotonic() < deadline
        time.sleep(0.05)

    # Receivers that don't wait long still get their bytes.
    for data in receivers:
        assert data.makefile("rb").read() == STREAM[:SHORT]


def receivers_may_be_behind():
    with Server("tapes", "--data-servers=127.0.0.1") as server:
        client = server.sign_in()
        idle_sockets = server.count_sockets()
        for record_size in RECORD_SIZES:
            client.call(ndmp.MOVER_SET_RECORD_SIZE, words(record_size))
            ndmp.run_job(client, BACKUP, STREAM, ["a"], ENDLESS, print)
            every_counted_byte_arrives_and_then_a_clean_end(client)
        no_socket_outlasts_the_next_job_or_the_session(server, client, idle_sockets)


def a_receiver_that_shuts_its_own_side_gets_a_clean_end():
    with Server("tapes", "--capacity=100") as server:
        client = server.sign_in()
        client.call(ndmp.MOVER_SET_RECORD_SIZE, words(4))
        ndmp.run_job(client, BACKUP, b"abcdefgh", ["a"], ENDLESS, print)
        client.open("a", RESTORE)
        data = client.listen(RESTORE)
        client.call(ndmp.MOVER_READ, span(0, 4))
        assert data.recv(4, socket.MSG_WAITALL) == b"abcd"
        data.shutdown(socket.SHUT_WR)
        assert client.news() == ("connection closed", None)
        assert client.mover_state().bytes_moved == 4
        assert data.recv(1) == b""


def closing_an_unfinished_backup_resets_its_sender():
    with Server("tapes", "--capacity=12") as server:
        client = server.sign_in()
        client.call(ndmp.MOVER_SET_RECORD_SIZE, words(4))
        client.open("b", BACKUP)
        data = client.listen(BACKUP)
        data.sendall(b"abcdefghijklmnop")
        assert client.news() == ("end of tape", 12)
        client.call(ndmp.MOVER_CLOSE)
        assert client.news() == ("connection closed", None)
        assert client.mover_state().bytes_moved == 12
        with contextlib.suppress(ConnectionResetError):
            data.recv(1)
            sys.exit("the sender wasn't reset")

        client.end_job()
        client.open("b", RESTORE)
        assert [client.read() for _ in range(3)] == [b"abcd", b"efgh", b"ijkl"]
        assert refusal(client.read) == EOF_ERR
        assert client.mtio(FORWARD_FILES) == 0
        assert refusal(client.read) == EOM_ERR


blank_tapes("tapes", ["a", "b"])
run_checks([receivers_may_be_behind, a_receiver_that_shuts_its_own_side_gets_a_clean_end,
            closing_an_unfinished_backup_resets_its_sender])
