#!/usr/bin/env -S python3 -B
"""PROGRAM=tmp/main slow/waiting_receiver.py

Copies a tape to a destination that waits seven minutes for its next tape. Linux gives up sooner
than that on the unsent bytes of a socket that has been closed.
"""
import pathlib
import random
import sys
import tempfile
import time

sys.path.insert(0, str(pathlib.Path(__file__).resolve().parent.parent / "test"))
from harness import (
    BACKUP, ENDLESS, EOF_ERR, FORWARD_FILES, RESTORE, Server, blank_tapes, ndmp, span, words)


def read_file(client):
    data = b""
    try:
        while True:
            data += client.read()
    except ndmp.Refused as error:
        assert error.args[0] == EOF_ERR
    client.close()
    return data


def copy_with_a_long_wait(server):
    source, destination = server.sign_in(), server.sign_in()
    stream = random.Random(1).randbytes(200_000)
    ndmp.run_job(source, BACKUP, stream, ["a"], ENDLESS, print)
    destination.open("b", BACKUP)
    destination.write(bytes(280_000))
    destination.close()

    destination.open("b", BACKUP)
    destination.mtio(FORWARD_FILES)
    address = destination.call(ndmp.MOVER_LISTEN, words(BACKUP, ndmp.TCP))
    source.open("a", RESTORE)
    source.call(ndmp.MOVER_CONNECT, words(RESTORE) + address)
    source.call(ndmp.MOVER_READ, span(0, ENDLESS))
    assert destination.news() == ("end of tape", 10_240)
    assert source.news() == ("file mark", 200_000)
    source.call(ndmp.MOVER_CLOSE)
    assert source.news() == ("connection closed", None)
    source.end_job()

    time.sleep(7 * 60)
    destination.close()
    destination.open("c", BACKUP)
    destination.call(ndmp.MOVER_CONTINUE)
    news = destination.news()
    assert news == ("connection closed", None), news
    destination.end_job()

    destination.open("b", RESTORE)
    destination.mtio(FORWARD_FILES)
    copied = read_file(destination)
    destination.open("c", RESTORE)
    assert copied + read_file(destination) == stream


with tempfile.TemporaryDirectory() as tapes:
    blank_tapes(tapes, ["a", "b", "c"])
    with Server(tapes, "--capacity=300000", "--data-servers=127.0.0.1") as running:
        copy_with_a_long_wait(running)
    print("all 200000 bytes were copied")
