#!/usr/bin/env python3
"""Tries data connections from other addresses. A scene can't, since all its clients have one."""
import contextlib
import itertools
import os
import pathlib
import signal
import socket
import struct
import subprocess
import sys
import threading

sys.dont_write_bytecode = True
sys.path.insert(0, str(pathlib.Path(__file__).resolve().parent.parent / "examples"))
import rehearse as ndmp
from rehearse import BACKUP, RESTORE, opaque, span, words

PORT = int(os.environ["PORT"])
PASSWORD = os.urandom(16).hex()
LOG = pathlib.Path("log")
LISTENING = words(1)
ILLEGAL_STATE = 19


@contextlib.contextmanager
def server(*options):
    with LOG.open("wb") as log:
        process = subprocess.Popen(
            [os.environ["PROGRAM"], f"--listen=127.0.0.1:{PORT}", "--tapes=tapes", *options],
            env={**os.environ, "TOKENS": f"ann:{PASSWORD}"},
            stdout=subprocess.PIPE,
            stderr=log,
        )
    try:
        assert process.stdout.readline().startswith(b"listening on")
        yield process
    finally:
        process.kill()
        process.wait()


def listen(mode, source="127.0.0.1"):
    """Returns a client whose mover listens with "abcd" on its tape, and the mover's port."""
    client = ndmp.Client(("127.0.0.1", PORT), "ann", PASSWORD, (source, 0))
    client.open("a", BACKUP)
    client.call(ndmp.TAPE_WRITE, opaque(b"abcd"))
    rewind(client)
    return client, struct.unpack(">5I", client.call(ndmp.MOVER_LISTEN, words(mode, ndmp.TCP)))[3]


def rewind(client):
    client.call(ndmp.TAPE_MTIO, words(4, 1))


def connect(port, source):
    data = socket.socket()
    data.settimeout(10)
    data.bind((source, 0))
    data.connect(("127.0.0.1", port))
    return data


def expect_dropped(client, port, source):
    logged = LOG.stat().st_size
    try:
        with connect(port, source) as data:
            data.sendall(b"EVIL")
            assert client.call(ndmp.MOVER_GET_STATE)[4:8] == LISTENING, f"{source} got in"
            data.recv(1)
            sys.exit(f"{source} wasn't reset")
    except ConnectionResetError:
        pass

    assert client.call(ndmp.MOVER_GET_STATE)[4:8] == LISTENING, f"{source} got in"
    assert source.encode() in LOG.read_bytes()[logged:]
    try:
        client.call(ndmp.MOVER_READ, span(0, 4))
        sys.exit("a read was taken with no data connection")
    except ndmp.Refused as error:
        assert error.args[0] == ILLEGAL_STATE


def expect_served(client, port, source, mode):
    with connect(port, source) as data:
        if mode == BACKUP:
            data.sendall(b"efgh")
        else:
            client.call(ndmp.MOVER_READ, span(0, 4))
            assert data.recv(5) == b"abcd"

    assert client.news() == ("connection closed", None)
    rewind(client)
    assert client.call(ndmp.TAPE_READ, words(99)) == opaque(b"efgh" if mode == BACKUP else b"abcd")
    client.end_job()


def a_stranger_is_dropped_unless_it_is_listed():
    for mode in [BACKUP, RESTORE]:
        with server():
            client, port = listen(mode)
            expect_dropped(client, port, "127.0.0.2")
            expect_served(client, port, "127.0.0.1", mode)
        with server("--data-servers=127.0.0.2:9"):
            expect_served(*listen(mode), "127.0.0.2", mode)


def only_the_client_and_listed_addresses_are_served():
    hosts = ["127.0.0.1", "127.0.0.2", "127.0.0.21", "127.1.0.2"]
    for listed in [[], ["127.0.0.1"], ["127.0.0.2:9"], ["127.0.0.21", "127.1.0.2:65535"]]:
        with server(*([f"--data-servers={','.join(listed)}"] if listed else [])):
            for own, mode in itertools.product(hosts, [BACKUP, RESTORE]):
                allowed = {own} | {entry.split(":")[0] for entry in listed}
                for peer in sorted(allowed):
                    client, port = listen(mode, own)
                    for stranger in sorted(set(hosts) - allowed):
                        expect_dropped(client, port, stranger)
                    expect_served(client, port, peer, mode)


def strangers_in_the_queue_do_not_hold_up_a_read():
    with server() as process:
        client, port = listen(RESTORE)

        # While the server is stopped, the connections and the request all have to wait.
        process.send_signal(signal.SIGSTOP)
        os.waitpid(process.pid, os.WUNTRACED)
        for _ in range(100):
            connect(port, "127.0.0.2").close()
        threading.Timer(0.5, process.send_signal, [signal.SIGCONT]).start()
        expect_served(client, port, "127.0.0.1", RESTORE)


os.mkdir("tapes")
pathlib.Path("tapes/a.tape").touch()
a_stranger_is_dropped_unless_it_is_listed()
only_the_client_and_listed_addresses_are_served()
strangers_in_the_queue_do_not_hold_up_a_read()
