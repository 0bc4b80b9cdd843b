#!/usr/bin/env python3
"""PROGRAM=tmp/main slow/waiting_receiver.py

Copies a tape to a destination that waits seven minutes for its next tape. Linux gives up sooner
than that on the unsent bytes of a socket that has been closed.
"""
import os
import pathlib
import random
import subprocess
import sys
import tempfile
import time

sys.dont_write_bytecode = True
sys.path.insert(0, str(pathlib.Path(__file__).resolve().parent.parent / "examples"))
import rehearse as ndmp
from rehearse import BACKUP, RESTORE, opaque, span, words

PASSWORD = os.urandom(16).hex()
ENDLESS = 2**64 - 1
FORWARD_FILES = 0
END_OF_FILE = 12


def read_file(client):
    data = b""
    try:
        while True:
            reply = client.call(ndmp.TAPE_READ, words(1 << 20))
            data += reply[4:4 + int.from_bytes(reply[:4], "big")]
    except ndmp.Refused as error:
        assert error.args[0] == END_OF_FILE
    client.close()
    return data


def copy_with_a_long_wait(login):
    source, destination = ndmp.Client(*login), ndmp.Client(*login)
    stream = random.Random(1).randbytes(200_000)
    ndmp.run_job(source, BACKUP, stream, ["a"], ENDLESS, print)
    destination.open("b", BACKUP)
    destination.call(ndmp.TAPE_WRITE, opaque(bytes(280_000)))
    destination.close()

    destination.open("b", BACKUP)
    destination.call(ndmp.TAPE_MTIO, words(FORWARD_FILES, 1))
    address = destination.call(ndmp.MOVER_LISTEN, words(BACKUP, ndmp.TCP))
    source.open("a", RESTORE)
    source.call(ndmp.MOVER_CONNECT, words(RESTORE) + address)
    source.call(ndmp.MOVER_READ, span(0, ENDLESS))
    assert destination.news() == ("end of tape", 10_240)
    assert source.news() == ("file mark", 200_000)
    source.call(ndmp.MOVER_CLOSE)
    assert source.news() == ("connection closed", None)
    source.end_job()

    time.sleep(7 * 60)
    destination.close()
    destination.open("c", BACKUP)
    destination.call(ndmp.MOVER_CONTINUE)
    news = destination.news()
    assert news == ("connection closed", None), news
    destination.end_job()

    destination.open("b", RESTORE)
    destination.call(ndmp.TAPE_MTIO, words(FORWARD_FILES, 1))
    copied = read_file(destination)
    destination.open("c", RESTORE)
    assert copied + read_file(destination) == stream


with tempfile.TemporaryDirectory() as tapes:
    for name in "abc":
        pathlib.Path(tapes, f"{name}.tape").touch()
    server = subprocess.Popen(
        [os.environ["PROGRAM"], "--listen=127.0.0.1:0", f"--tapes={tapes}", "--capacity=300000",
         "--data-servers=127.0.0.1"],
        env={**os.environ, "TOKENS": f"ann:{PASSWORD}"},
        stdout=subprocess.PIPE,
    )
    try:
        port = int(server.stdout.readline().split(b":")[-1])
        copy_with_a_long_wait((("127.0.0.1", port), "ann", PASSWORD))
        print("all 200000 bytes were copied")
    finally:
        server.kill()
