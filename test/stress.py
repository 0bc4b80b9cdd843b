#!/usr/bin/env -S python3 -B
"""Tries the built server on real sockets and files, with the largest sizes and many clients."""
import random
import socket
import struct
import subprocess
import sys
import time
from concurrent.futures import ThreadPoolExecutor

from harness import (
    BACKUP, CONFIG_GET_SERVER_INFO, EOM_ERR, FORWARD_FILES, ILLEGAL_ARGS_ERR, MIB, RESTORE, REWIND,
    WRITE_MARKS, Server, blank_tapes, ndmp, refusal, run_checks, span, words)

CAPACITY = 40 * MIB + 1000
MAX_FILES = 400  # A client may need four, so this leaves room for fewer than 100.
MAX_MARKS = 100_000
MAX_COUNT = 2**32 - 1
random.seed(1)


def blank(name):
    return blank_tapes("tapes", [name])[0]


def largest_records_span_tapes(server):
    lines = []
    tapes = [blank(f"large-{index}") for index in range(3)]
    stream = random.randbytes(100 * MIB + 7)
    ndmp.rehearse(server.sign_in(), stream, tapes, MIB, 64 * MIB, lines.append)
    assert lines[:3] == [
        f"backup paused at byte {40 * MIB}: end of tape",
        f"backup paused at byte {64 * MIB}: edge of window",
        f"backup paused at byte {80 * MIB}: end of tape",
    ], lines


def largest_tape_requests(server):
    client, record = server.sign_in(), random.randbytes(MIB)
    client.open(blank("by-hand"), BACKUP)
    assert refusal(client.write, record + b"x") == ILLEGAL_ARGS_ERR
    client.write(record)
    client.mtio(WRITE_MARKS, MAX_MARKS)
    assert refusal(client.mtio, WRITE_MARKS) == EOM_ERR
    client.mtio(REWIND)
    assert client.read(MAX_COUNT) == record
    assert client.mtio(FORWARD_FILES, MAX_COUNT) == MAX_COUNT - MAX_MARKS


def many_clients_at_once(server):
    def job(index):
        size = 1 + 997 * index
        stream = random.Random(index).randbytes(100 * size + index)
        tapes = [blank(f"many-{index}")]
        ndmp.rehearse(server.sign_in(), stream, tapes, size, 30 * size, lambda _: None)

    with ThreadPoolExecutor(30) as threads:
        list(threads.map(job, range(30)))


def requests_interrupt_a_restore_to_a_slow_reader(server):
    client, stream = server.sign_in(), random.randbytes(30 * MIB)
    client.call(ndmp.MOVER_SET_RECORD_SIZE, words(MIB))
    ndmp.run_job(client, BACKUP, stream, [blank("slow")], len(stream), print)
    client.open("slow", RESTORE)
    data, restored = client.listen(RESTORE), bytearray()
    client.call(ndmp.MOVER_READ, span(0, len(stream)))
    while client.mover_state().bytes_left_to_read > 0:
        restored += data.recv(10_001)

    # What the mover has sent still arrives after an abort.
    client.call(ndmp.MOVER_ABORT)
    assert client.news() == ("aborted", None)
    assert restored + data.makefile("rb").read() == stream


def a_restore_seeks_to_a_later_window(server):
    client, stream = server.sign_in(), random.randbytes(40 * MIB)
    client.call(ndmp.MOVER_SET_RECORD_SIZE, words(MIB))
    ndmp.run_job(client, BACKUP, stream, [blank("middle")], len(stream), print)
    client.open("middle", RESTORE)
    client.call(ndmp.MOVER_SET_WINDOW, span(0, MIB))
    data, offset, length = client.listen(RESTORE), 37 * MIB + 5, 2 * MIB
    client.call(ndmp.MOVER_READ, span(offset, length))
    assert client.news() == ("edge of window", offset)
    client.call(ndmp.MOVER_SET_WINDOW, span(offset, length))
    client.call(ndmp.MOVER_CONTINUE)
    assert data.makefile("rb").read(length) == stream[offset:offset + length]


def a_reset_is_not_the_end_of_a_stream(server):
    client = server.sign_in()
    client.open(blank("reset"), BACKUP)
    with client.connect(BACKUP) as data:
        data.sendall(b"part of a record")
        data.setsockopt(socket.SOL_SOCKET, socket.SO_LINGER, struct.pack("ii", 1, 0))
    assert client.news() == ("connection error", None)


def a_touch_that_races_an_open_changes_nothing(server):
    client = server.sign_in()
    blank("touched")
    touching = "import os\nprint(flush=True)\nfor _ in range(10 ** 7): os.utime('tapes/touched.tape')"
    with subprocess.Popen([sys.executable, "-c", touching], stdout=subprocess.PIPE) as toucher:
        try:
            toucher.stdout.readline()
            for _ in range(200):
                client.open("touched", BACKUP)
                client.write(b"abcd")
                client.close()
        finally:
            toucher.kill()


def idle_strangers_give_way_and_signed_in_clients_do_not(server):
    waiting = server.sign_in()
    strangers = [socket.create_connection(server.address) for _ in range(MAX_FILES // 4)]
    for stranger in strangers:
        stranger.sendall(ndmp.frame(1, CONFIG_GET_SERVER_INFO))

    # The listener takes 5 s to call a client idle.
    time.sleep(7)
    newcomers = [server.sign_in() for _ in range(10)]
    for client in [waiting, *newcomers]:
        client.mover_state()


def a_shutdown_is_clean(server):
    server.process.terminate()
    assert server.process.wait(10) == 0


blank_tapes("tapes", [])
options = [f"--capacity={CAPACITY}", "--data-servers=127.0.0.1"]
with Server("tapes", *options, max_files=MAX_FILES) as running:
    run_checks([largest_records_span_tapes, largest_tape_requests, many_clients_at_once,
                requests_interrupt_a_restore_to_a_slow_reader, a_restore_seeks_to_a_later_window,
                a_reset_is_not_the_end_of_a_stream, a_touch_that_races_an_open_changes_nothing,
                idle_strangers_give_way_and_signed_in_clients_do_not, a_shutdown_is_clean], running)
