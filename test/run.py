#!/usr/bin/env python3
"""Tries the built server on real sockets and files, with the largest sizes and many clients."""
import os
import pathlib
import random
import resource
import socket
import struct
import subprocess
import sys
import time
from concurrent.futures import ThreadPoolExecutor

sys.dont_write_bytecode = True
sys.path.insert(0, str(pathlib.Path(__file__).resolve().parent.parent / "examples"))
import rehearse as ndmp
from rehearse import BACKUP, RESTORE, opaque, span, words

MIB = 1 << 20
CAPACITY = 40 * MIB + 1000
MAX_FILES = 400  # A client may need four, so this leaves room for fewer than 100.
CONFIG_GET_SERVER_INFO = 0x108
PORT = int(os.environ["PORT"])
PASSWORD = os.urandom(16).hex()
random.seed(1)


def sign_in():
    return ndmp.Client(("127.0.0.1", PORT), "ann", PASSWORD)


def blank(name):
    pathlib.Path(f"tapes/{name}.tape").touch()
    return name


def refusal(client, code, body):
    try:
        client.call(code, body)
    except ndmp.Refused as error:
        return error.args[0]


def largest_records_span_tapes():
    lines = []
    tapes = [blank(f"large-{index}") for index in range(3)]
    ndmp.rehearse(sign_in(), random.randbytes(100 * MIB + 7), tapes, MIB, 64 * MIB, lines.append)
    assert lines[:3] == [
        f"backup paused at byte {40 * MIB}: end of tape",
        f"backup paused at byte {64 * MIB}: edge of window",
        f"backup paused at byte {80 * MIB}: end of tape",
    ], lines


def largest_tape_requests():
    client, record = sign_in(), random.randbytes(MIB)
    client.open(blank("by-hand"), BACKUP)
    assert refusal(client, ndmp.TAPE_WRITE, opaque(record + b"x")) == 9
    assert client.call(ndmp.TAPE_WRITE, opaque(record)) == words(MIB)
    forward_files, rewind, write_marks = 0, 4, 5
    client.call(ndmp.TAPE_MTIO, words(write_marks, 100_000))
    assert refusal(client, ndmp.TAPE_MTIO, words(write_marks, 1)) == 13
    client.call(ndmp.TAPE_MTIO, words(rewind, 1))
    assert client.call(ndmp.TAPE_READ, words(0xFFFFFFFF)) == opaque(record)
    left = client.call(ndmp.TAPE_MTIO, words(forward_files, 0xFFFFFFFF))
    assert left == words(0xFFFFFFFF - 100_000)


def many_clients_at_once():
    def job(index):
        size = 1 + 997 * index
        stream = random.Random(index).randbytes(100 * size + index)
        ndmp.rehearse(sign_in(), stream, [blank(f"many-{index}")], size, 30 * size, lambda _: None)

    with ThreadPoolExecutor(30) as threads:
        list(threads.map(job, range(30)))


def requests_interrupt_a_restore_to_a_slow_reader():
    client, stream = sign_in(), random.randbytes(30 * MIB)
    client.call(ndmp.MOVER_SET_RECORD_SIZE, words(MIB))
    ndmp.run_job(client, BACKUP, stream, [blank("slow")], len(stream), print)
    client.open("slow", RESTORE)
    data, restored = client.listen(RESTORE), bytearray()
    client.call(ndmp.MOVER_READ, span(0, len(stream)))
    bytes_left_to_read = slice(40, 48)
    while client.call(ndmp.MOVER_GET_STATE)[bytes_left_to_read] != bytes(8):
        restored += data.recv(10_001)

    # What the mover has sent still arrives after an abort.
    client.call(ndmp.MOVER_ABORT)
    assert client.news() == ("aborted", None)
    assert restored + data.makefile("rb").read() == stream


def a_restore_seeks_to_a_later_window():
    client, stream = sign_in(), random.randbytes(40 * MIB)
    client.call(ndmp.MOVER_SET_RECORD_SIZE, words(MIB))
    ndmp.run_job(client, BACKUP, stream, [blank("middle")], len(stream), print)
    client.open("middle", RESTORE)
    client.call(ndmp.MOVER_SET_WINDOW, span(0, MIB))
    data, offset, length = client.listen(RESTORE), 37 * MIB + 5, 2 * MIB
    client.call(ndmp.MOVER_READ, span(offset, length))
    assert client.news() == ("edge of window", offset)
    client.call(ndmp.MOVER_SET_WINDOW, span(offset, length))
    client.call(ndmp.MOVER_CONTINUE)
    assert data.makefile("rb").read(length) == stream[offset:offset + length]


def a_reset_is_not_the_end_of_a_stream():
    client = sign_in()
    client.open(blank("reset"), BACKUP)
    with socket.create_server(("127.0.0.1", 0)) as data_server:
        port = data_server.getsockname()[1]
        client.call(ndmp.MOVER_CONNECT, words(BACKUP, ndmp.TCP, 1, 0x7F000001, port, 0))
        with data_server.accept()[0] as data:
            data.sendall(b"part of a record")
            data.setsockopt(socket.SOL_SOCKET, socket.SO_LINGER, struct.pack("ii", 1, 0))
    assert client.news() == ("connection error", None)


def a_touch_that_races_an_open_changes_nothing():
    client = sign_in()
    blank("touched")
    touching = "import os\nprint(flush=True)\nfor _ in range(10 ** 7): os.utime('tapes/touched.tape')"
    with subprocess.Popen([sys.executable, "-c", touching], stdout=subprocess.PIPE) as toucher:
        try:
            toucher.stdout.readline()
            for _ in range(200):
                client.open("touched", BACKUP)
                assert client.call(ndmp.TAPE_WRITE, opaque(b"abcd")) == words(4)
                client.close()
        finally:
            toucher.kill()


def idle_strangers_give_way_and_signed_in_clients_do_not():
    waiting = sign_in()
    strangers = [socket.create_connection(("127.0.0.1", PORT)) for _ in range(MAX_FILES // 4)]
    for stranger in strangers:
        stranger.sendall(words(0x80000018, 1, 0, 0, CONFIG_GET_SERVER_INFO, 0, 0))

    # The listener takes 5 s to call a client idle.
    time.sleep(7)
    newcomers = [sign_in() for _ in range(10)]
    for client in [waiting, *newcomers]:
        client.call(ndmp.MOVER_GET_STATE)


os.mkdir("tapes")
server = subprocess.Popen(
    [os.environ["PROGRAM"], f"--listen=127.0.0.1:{PORT}", "--tapes=tapes", f"--capacity={CAPACITY}",
     "--data-servers=127.0.0.1"],
    env={**os.environ, "TOKENS": f"ann:{PASSWORD}"},
    stdout=subprocess.PIPE,
    preexec_fn=lambda: resource.setrlimit(resource.RLIMIT_NOFILE, (MAX_FILES, MAX_FILES)),
)
try:
    assert server.stdout.readline().startswith(b"listening on")
    for check in [largest_records_span_tapes, largest_tape_requests, many_clients_at_once,
                  requests_interrupt_a_restore_to_a_slow_reader, a_restore_seeks_to_a_later_window,
                  a_reset_is_not_the_end_of_a_stream, a_touch_that_races_an_open_changes_nothing,
                  idle_strangers_give_way_and_signed_in_clients_do_not]:
        began = time.monotonic()
        check()
        print(f"{check.__name__}: {time.monotonic() - began:.1f} s")
    server.terminate()
    assert server.wait(10) == 0
finally:
    server.kill()
