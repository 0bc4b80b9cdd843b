"""What the scripts in test/ and slow/ share: starting the server, and names for NDMP's numbers.

It has no #! line, so `stet test --scripts` doesn't run it.
"""
import collections
import contextlib
import os
import pathlib
import resource
import socket
import struct
import subprocess
import sys
import tempfile
import time

PROJECT = pathlib.Path(__file__).resolve().parent.parent
sys.path.insert(0, str(PROJECT / "examples"))
import rehearse as ndmp
from rehearse import BACKUP, RESTORE, opaque, span, words
from robot import CheckCondition, RobotClient

HOST, USER, PASSWORD = "127.0.0.1", "ann", os.urandom(16).hex()
ENV = {**os.environ, "TOKENS": f"{USER}:{PASSWORD}", "PASSWORD": PASSWORD}
MIB = 1 << 20
ENDLESS = 2**64 - 1
LABEL_SIZE = 20  # A tape's file has a label on each side of each record or mark.

CONFIG_GET_TAPE_INFO, CONFIG_GET_SERVER_INFO = 0x106, 0x108
FORWARD_FILES, REWIND, WRITE_MARKS = 0, 4, 5
ILLEGAL_ARGS_ERR, NO_TAPE_LOADED_ERR, EOF_ERR, EOM_ERR, ILLEGAL_STATE_ERR = 9, 10, 12, 13, 19
LISTENING = 1

MoverState = collections.namedtuple("MoverState", """
    mode state pause_reason halt_reason record_size record_number bytes_moved seek_position
    bytes_left_to_read""")


class Client(ndmp.Client):
    def mtio(self, operation, count=1):
        """Returns how much of the count it couldn't do."""
        return struct.unpack(">I", self.call(ndmp.TAPE_MTIO, words(operation, count)))[0]

    def write(self, record):
        assert self.call(ndmp.TAPE_WRITE, opaque(record)) == words(len(record))

    def read(self, max_size=MIB):
        reply = self.call(ndmp.TAPE_READ, words(max_size))
        [size] = struct.unpack_from(">I", reply)
        record = reply[4:4 + size]
        assert reply == opaque(record)
        return record

    def mover_state(self):
        return MoverState(*struct.unpack_from(">6I3Q", self.call(ndmp.MOVER_GET_STATE)))

    def connect(self, mode):
        """Has the mover call a data server, and returns the data connection."""
        with socket.create_server((HOST, 0)) as listener:
            port, no_settings = listener.getsockname()[1], 0
            address = words(ndmp.TCP, 1) + socket.inet_aton(HOST) + words(port, no_settings)
            self.call(ndmp.MOVER_CONNECT, words(mode) + address)
            data = listener.accept()[0]
        data.settimeout(60)
        return data


def refusal(request, *arguments):
    """Makes a request, and returns its error code, or None if it succeeds."""
    try:
        request(*arguments)
    except ndmp.Refused as error:
        return error.args[0]


def blank_tapes(folder, names):
    """Returns the names."""
    os.makedirs(folder, exist_ok=True)
    for name in names:
        pathlib.Path(folder, f"{name}.tape").touch()
    return names


def command(folder, *options):
    return [os.environ["PROGRAM"], f"--listen={HOST}:0", f"--tapes={folder}", *options]


class Server:
    """Runs the built program on a folder of tapes, at a free port, until its `with` block ends."""

    def __init__(self, folder, *options, max_files=None):
        def limit_files():
            resource.setrlimit(resource.RLIMIT_NOFILE, (max_files, max_files))

        self.log_file = tempfile.NamedTemporaryFile()
        self.process = subprocess.Popen(
            command(folder, *options), env=ENV, stdout=subprocess.PIPE, stderr=self.log_file,
            preexec_fn=limit_files if max_files else None)

    def __enter__(self):
        line = self.process.stdout.readline()
        if not line.startswith(b"listening on"):
            self.process.kill()
            sys.exit(f"the server didn't start:\n{self.log()}")
        self.address = (HOST, int(line.split(b":")[-1]))
        return self

    def __exit__(self, failure, *_):
        self.process.kill()
        self.process.wait()
        if failure:
            print("the server's log ends with:", *self.log().splitlines()[-20:], sep="\n")
        self.log_file.close()

    def log(self):
        return pathlib.Path(self.log_file.name).read_text()

    def sign_in(self, source=HOST):
        return Client(self.address, USER, PASSWORD, (source, 0))

    def open_robot(self):
        return RobotClient(self.address, USER, PASSWORD)

    def count_sockets(self):
        count = 0
        for file in pathlib.Path(f"/proc/{self.process.pid}/fd").iterdir():
            with contextlib.suppress(FileNotFoundError):
                count += os.readlink(file).startswith("socket:")
        return count


def run_checks(checks, *arguments):
    for check in checks:
        began = time.monotonic()
        check(*arguments)
        print(f"{check.__name__}: {time.monotonic() - began:.1f} s")
