#!/usr/bin/env -S python3 -B
"""Tries data connections from other addresses. A scene can't, since all its clients have one."""
import itertools
import os
import signal
import socket
import struct
import sys
import threading

from harness import (
    BACKUP, HOST, ILLEGAL_STATE_ERR, LISTENING, RESTORE, REWIND, Server, blank_tapes, ndmp, refusal,
    run_checks, span, words)


def listen(server, mode, source=HOST):
    """Returns a client whose mover listens with "abcd" on its tape, and the mover's port."""
    client = server.sign_in(source)
    client.open("a", BACKUP)
    client.write(b"abcd")
    client.mtio(REWIND)
    _, _, _, port, _ = struct.unpack(">5I", client.call(ndmp.MOVER_LISTEN, words(mode, ndmp.TCP)))
    return client, port


def connect(port, source):
    data = socket.socket()
    data.settimeout(10)
    data.bind((source, 0))
    data.connect((HOST, port))
    return data


def expect_dropped(server, client, port, source):
    logged = len(server.log())
    try:
        with connect(port, source) as data:
            data.sendall(b"EVIL")
            assert client.mover_state().state == LISTENING, f"{source} got in"
            data.recv(1)
            sys.exit(f"{source} wasn't reset")
    except ConnectionResetError:
        pass

    assert client.mover_state().state == LISTENING, f"{source} got in"
    assert source in server.log()[logged:]
    assert refusal(client.call, ndmp.MOVER_READ, span(0, 4)) == ILLEGAL_STATE_ERR


def expect_served(client, port, source, mode):
    with connect(port, source) as data:
        if mode == BACKUP:
            data.sendall(b"efgh")
        else:
            client.call(ndmp.MOVER_READ, span(0, 4))
            assert data.recv(5) == b"abcd"

    assert client.news() == ("connection closed", None)
    client.mtio(REWIND)
    assert client.read() == (b"efgh" if mode == BACKUP else b"abcd")
    client.end_job()


def a_stranger_is_dropped_unless_it_is_listed():
    for mode in [BACKUP, RESTORE]:
        with Server("tapes") as server:
            client, port = listen(server, mode)
            expect_dropped(server, client, port, "127.0.0.2")
            expect_served(client, port, "127.0.0.1", mode)
        with Server("tapes", "--data-servers=127.0.0.2:9") as server:
            expect_served(*listen(server, mode), "127.0.0.2", mode)


def only_the_client_and_listed_addresses_are_served():
    hosts = ["127.0.0.1", "127.0.0.2", "127.0.0.21", "127.1.0.2"]
    for listed in [[], ["127.0.0.1"], ["127.0.0.2:9"], ["127.0.0.21", "127.1.0.2:65535"]]:
        options = [f"--data-servers={','.join(listed)}"] if listed else []
        with Server("tapes", *options) as server:
            for own, mode in itertools.product(hosts, [BACKUP, RESTORE]):
                allowed = {own} | {entry.split(":")[0] for entry in listed}
                for peer in sorted(allowed):
                    client, port = listen(server, mode, own)
                    for stranger in sorted(set(hosts) - allowed):
                        expect_dropped(server, client, port, stranger)
                    expect_served(client, port, peer, mode)


def strangers_in_the_queue_do_not_hold_up_a_read():
    with Server("tapes") as server:
        client, port = listen(server, RESTORE)

        # While the server is stopped, the connections and the request all have to wait.
        server.process.send_signal(signal.SIGSTOP)
        os.waitpid(server.process.pid, os.WUNTRACED)
        for _ in range(100):
            connect(port, "127.0.0.2").close()
        threading.Timer(0.5, server.process.send_signal, [signal.SIGCONT]).start()
        expect_served(client, port, "127.0.0.1", RESTORE)


blank_tapes("tapes", ["a"])
run_checks([a_stranger_is_dropped_unless_it_is_listed,
            only_the_client_and_listed_addresses_are_served,
            strangers_in_the_queue_do_not_hold_up_a_read])
