#!/usr/bin/env python3
"""PASSWORD=... rehearse.py HOST:PORT USER FILE TAPE...

Backs up FILE over the tapes, which it erases. Then it restores the file and compares the two.
"""
import os
import socket
import struct
import sys
from concurrent.futures import ThreadPoolExecutor

TAPE_OPEN, TAPE_CLOSE, TAPE_GET_STATE, TAPE_MTIO, TAPE_WRITE, TAPE_READ = range(0x300, 0x306)
NOTIFY_MOVER_HALTED, NOTIFY_MOVER_PAUSED = 0x503, 0x504
CONNECT_OPEN, CONNECT_CLIENT_AUTH = 0x900, 0x901
(MOVER_GET_STATE, MOVER_LISTEN, MOVER_CONTINUE, MOVER_ABORT, MOVER_STOP, MOVER_SET_WINDOW,
 MOVER_READ, MOVER_CLOSE, MOVER_SET_RECORD_SIZE, MOVER_CONNECT) = range(0xA00, 0xA0A)
BACKUP, RESTORE = 0, 1
VERSION, TEXT_AUTH, TCP = 4, 1, 1
LAST_FRAGMENT, HEADER_SIZE = 0x80000000, 24
PAUSES = {1: "end of tape", 2: "file mark", 3: "edge of window", 5: "edge of window"}
HALTS = {1: "connection closed", 2: "aborted", 4: "connection error", 5: "media error"}


def words(*numbers):
    return struct.pack(f">{len(numbers)}I", *numbers)


def span(offset, length):
    return struct.pack(">QQ", offset, length)


def opaque(data):
    return words(len(data)) + data + bytes(-len(data) % 4)


def frame(sequence, code, body=b""):
    """A request, after a record mark that gives its size and says that it's in one fragment."""
    return words(LAST_FRAGMENT + HEADER_SIZE + len(body), sequence, 0, 0, code, 0, 0) + body


class Refused(Exception):
    """Its argument is NDMP's error code."""


class Client:
    def __init__(self, address, user, password, source_address=None):
        self.socket = socket.create_connection(address, timeout=60, source_address=source_address)
        self.input = self.socket.makefile("rb")
        self.sequence, self.notices = 0, []
        self.receive()  # the greeting
        self.call(CONNECT_OPEN, words(VERSION))
        credentials = opaque(user.encode()) + opaque(password.encode())
        self.call(CONNECT_CLIENT_AUTH, words(TEXT_AUTH) + credentials)

    def receive(self):
        mark, _, _, is_reply, code, _, error = struct.unpack(">7I", self.input.read(28))
        if error:
            raise Refused(error)
        return is_reply, code, self.input.read(mark - LAST_FRAGMENT - HEADER_SIZE)

    def call(self, code, body=b""):
        """Returns what follows the first word of the reply, which is 0 unless it was refused."""
        self.sequence += 1
        self.socket.sendall(frame(self.sequence, code, body))
        while True:
            is_reply, code, body = self.receive()
            if is_reply:
                break
            self.notices.append((code, body))
        if body[:4] != words(0):
            raise Refused(int.from_bytes(body[:4], "big"))
        return body[4:]

    def news(self):
        """Waits for the mover to pause or halt. Returns why, and for a pause the stream's offset."""
        code, body = self.notices.pop(0) if self.notices else self.receive()[1:]
        if code == NOTIFY_MOVER_HALTED:
            return HALTS[int.from_bytes(body, "big")], None
        reason, offset = struct.unpack(">IQ", body)
        return PAUSES[reason], offset

    def open(self, tape, mode):
        self.call(TAPE_OPEN, opaque(tape.encode()) + words(mode == BACKUP))

    def close(self):
        self.call(TAPE_CLOSE)

    def listen(self, mode):
        """Starts the mover, and returns its data connection."""
        _, _, ip, port, _ = struct.unpack(">II4sII", self.call(MOVER_LISTEN, words(mode, TCP)))
        return socket.create_connection((socket.inet_ntoa(ip), port), timeout=60)

    def end_job(self):
        self.call(MOVER_STOP)
        self.close()


def run_job(client, mode, stream, tapes, window_size, report):
    """Plays the data server in a thread, and gives the mover a window or a tape whenever it asks."""
    tapes = list(tapes)
    client.open(tapes.pop(0), mode)
    client.call(MOVER_SET_WINDOW, span(0, window_size))
    data = client.listen(mode)
    if mode == RESTORE and stream:
        client.call(MOVER_READ, span(0, len(stream)))

    def move():
        with data, data.makefile("rb") as restored:
            return data.sendall(stream) if mode == BACKUP else restored.read(len(stream))

    with ThreadPoolExecutor() as threads:
        moved = threads.submit(move)
        while True:
            reason, offset = client.news()
            if offset is None:
                break
            report(f"{('backup', 'restore')[mode]} paused at byte {offset}: {reason}")
            if reason == "edge of window":
                client.call(MOVER_SET_WINDOW, span(offset, window_size))
            elif tapes:
                client.close()
                client.open(tapes.pop(0), mode)
            else:
                client.call(MOVER_ABORT)
                sys.exit("there are no more tapes")
            client.call(MOVER_CONTINUE)

    if reason != "connection closed":
        sys.exit(f"the mover halted: {reason}")
    client.end_job()
    return moved.result()


def rehearse(client, stream, tapes, record_size, window_size, report=print):
    client.call(MOVER_SET_RECORD_SIZE, words(record_size))
    run_job(client, BACKUP, stream, tapes, window_size, report)
    if run_job(client, RESTORE, stream, tapes, window_size, report) != stream:
        sys.exit("the restore differs")
    report(f"all {len(stream)} bytes match")


def main(connect, usage):
    if len(sys.argv) < 5 or "PASSWORD" not in os.environ:
        sys.exit(usage)
    host, port = sys.argv[1].rsplit(":", 1)
    session = connect((host, int(port)), sys.argv[2], os.environ["PASSWORD"])
    with open(sys.argv[3], "rb") as file:
        rehearse(session, file.read(), sys.argv[4:], record_size=65536, window_size=10 * 65536)


if __name__ == "__main__":
    main(Client, __doc__)
