#!/usr/bin/env python3
"""Tries the largest library on real files, with links, kills, other servers and many clients."""
import collections
import contextlib
import itertools
import os
import pathlib
import random
import struct
import subprocess
import sys
import threading
from concurrent.futures import ThreadPoolExecutor

EXAMPLES = pathlib.Path(__file__).resolve().parent.parent / "examples"
sys.dont_write_bytecode = True
sys.path.insert(0, str(EXAMPLES))
import rehearse as ndmp
from rehearse import BACKUP, RESTORE, opaque, words
from robot import CheckCondition, RobotClient

PASSWORD = os.urandom(16).hex()
ENV = {**os.environ, "TOKENS": f"ann:{PASSWORD}", "PASSWORD": PASSWORD}
LOG = pathlib.Path("log")
LARGEST = ["--drives=16", "--slots=1000"]
NAMES = [f"{index:032}" for index in range(1000)]
NO_TAPE_LOADED = 10
CONFIG_GET_TAPE_INFO = 0x106
INITIALIZE_ELEMENT_STATUS = bytes([7, 0, 0, 0, 0, 0])
random.seed(1)


def blank(folder, names):
    os.mkdir(folder)
    for name in names:
        pathlib.Path(f"{folder}/{name}.tape").touch()


def command(folder, *options):
    return [os.environ["PROGRAM"], "--listen=127.0.0.1:0", f"--tapes={folder}", *options]


@contextlib.contextmanager
def server(folder, *options):
    """Gives the process, and a client's arguments."""
    with LOG.open("wb") as log:
        process = subprocess.Popen(
            command(folder, *options), env=ENV, stdout=subprocess.PIPE, stderr=log)
    try:
        line = process.stdout.readline()
        assert line.startswith(b"listening on"), LOG.read_text()
        yield process, (("127.0.0.1", int(line.split(b":")[-1])), "ann", PASSWORD)
    finally:
        process.kill()
        process.wait()


def try_move(robot, source, destination):
    try:
        robot.move(source, destination)
    except CheckCondition as error:
        return error.args[0]
    return "good"


def the_example_prints_what_the_readme_shows():
    blank("example", ["mon", "tue"])
    pathlib.Path("sample").write_bytes(random.randbytes(1_500_000))
    with server("example", "--capacity=1000000", "--drives=2", "--slots=4") as (_, login):
        printed = subprocess.check_output(
            [sys.executable, "-B", EXAMPLES / "robot.py", f"127.0.0.1:{login[0][1]}", "ann",
             "sample", "mon", "tue"], env=ENV, text=True)
    shown = "".join(f"    {line}\n" for line in printed.splitlines())
    assert f"\n\n{shown}\n" in (EXAMPLES.parent / "README.md").read_text(), printed


def only_files_with_barcodes_take_slots():
    blank("odd", ["a", "", "b b", os.fsdecode(b"\xff")])
    os.mkdir("odd/folder.tape")
    pathlib.Path("outside").touch()
    for name, target in [("dangling", "gone"), ("loop", "loop.tape"), ("out", "../outside")]:
        os.symlink(target, f"odd/{name}.tape")
    with server("odd", *LARGEST) as (_, login):
        assert RobotClient(*login).places() == {"a": 1024}
        assert LOG.read_text().count("stays outside") == 3


def a_tape_is_open_through_a_link_or_another_server():
    blank("links", ["a", "b"])
    os.link("links/a.tape", "links/hard.tape")
    os.symlink("a.tape", "links/soft.tape")
    with server("links", *LARGEST) as (_, login), server("links") as (_, plain_login):
        robot, client, other = RobotClient(*login), ndmp.Client(*login), ndmp.Client(*plain_login)
        for mode, name in itertools.product([0o600, 0o400], ["a", "hard", "soft"]):
            os.chmod("links/a.tape", mode)
            client.open(name, RESTORE)
            assert [try_move(robot, slot, 256) for slot in [1024, 1026, 1027]] == ["53/02"] * 3
            client.close()
        other.open("b", RESTORE)
        assert try_move(robot, 1025, 256) == "53/02"
        other.close()
        robot.move(1025, 256)
        robot.move(1027, 257)

        second = subprocess.run(command("links", *LARGEST), env=ENV, capture_output=True, timeout=20)
        assert second.returncode == 1 and b"another server" in second.stderr


def a_kill_undoes_no_move():
    blank("kills", NAMES + [f"extra-{index}" for index in range(1000)])
    told = {name: 1024 + index for index, name in enumerate(NAMES)}
    asked = told
    for _ in range(10):
        with server("kills", *LARGEST) as (process, login):
            robot = RobotClient(*login)
            assert robot.places() in [told, asked]
            assert LOG.read_text().count("stays outside") == 1000
            told = robot.places()
            threading.Timer(random.uniform(0.05, 0.2), process.kill).start()
            with contextlib.suppress(ConnectionError, struct.error):
                while True:
                    index = random.randrange(16)
                    name, drive, slot = NAMES[984 + index], 256 + index, 2008 + index
                    asked = {**told, name: drive if told[name] == slot else slot}
                    robot.move(told[name], asked[name])
                    told = asked


def a_full_tape_is_blanked_in_place_and_nothing_outside_is():
    blank("blanking", NAMES[:998])
    full, escaped, hard = (pathlib.Path(f"blanking/{NAMES[index]}.tape") for index in [0, 1, 998])
    os.link(full, hard)
    outside = pathlib.Path("precious")
    outside.write_bytes(b"precious")
    with server("blanking", *LARGEST, "--blank-slot=2023") as (_, login), \
            server("blanking") as (_, plain_login):
        robot, other = RobotClient(*login), ndmp.Client(*plain_login)
        escaped.unlink()
        escaped.symlink_to("../precious")
        assert try_move(robot, 1025, 2023) == "27/00" and outside.read_bytes() == b"precious"

        other.open(NAMES[0], BACKUP)
        other.call(ndmp.TAPE_WRITE, opaque(random.randbytes(1 << 20)))
        assert try_move(robot, 1024, 2023) == "53/02"
        other.close()
        assert full.stat().st_size == (1 << 20) + 80
        os.truncate(full, 1 << 30)
        robot.move(1024, 2023)
        assert full.stat().st_size == 0 and full.samefile(hard)
    with server("blanking", *LARGEST, "--blank-slot=2023") as (_, login):
        assert RobotClient(*login).places()[NAMES[0]] == 2023


def a_huge_folder_fits_in_a_session():
    blank("huge", (f"{index:032}" for index in range(100_000)))
    with server("huge", *LARGEST) as (_, login):
        robot = RobotClient(*login)
        robot.execute(INITIALIZE_ELEMENT_STATUS)
        assert list(robot.places()) == NAMES
        assert robot.call(CONFIG_GET_TAPE_INFO)[20:24] == words(100_016)


def every_drive_writes_the_tape_that_the_robot_reports():
    blank("busy", NAMES)
    with server("busy", *LARGEST) as (_, login):
        robot, turn = RobotClient(*login), threading.Lock()
        for index in range(15):
            robot.move(1024 + index, 256 + index)

        def write_barcodes(index):
            client, written = ndmp.Client(*login), []
            for _ in range(30):
                try:
                    client.open(f"drive{index}", BACKUP)
                except ndmp.Refused as error:
                    assert error.args[0] == NO_TAPE_LOADED
                else:
                    with turn:
                        [name] = [name for name, at in robot.places().items() if at == 256 + index]
                    forward_files = 0
                    client.call(ndmp.TAPE_MTIO, words(forward_files, 1000))
                    client.call(ndmp.TAPE_WRITE, opaque(name.encode()))
                    client.close()
                    written.append(name)
                with turn:
                    [empty] = set(range(256, 272)) - set(robot.places().values())
                    for source in random.sample(sorted(set(range(256, 272)) - {empty}), 15):
                        answer = try_move(robot, source, empty)
                        if answer == "good":
                            break
                        assert answer == "53/02"
            return written

        with ThreadPoolExecutor(16) as threads:
            counts = collections.Counter(itertools.chain(*threads.map(write_barcodes, range(16))))
    assert counts
    for name in NAMES:
        file = pathlib.Path(f"busy/{name}.tape").read_bytes()
        assert [file[at:at + 32] for at in range(20, len(file), 112)] == [name.encode()] * counts[name]


for check in [the_example_prints_what_the_readme_shows, only_files_with_barcodes_take_slots,
              a_tape_is_open_through_a_link_or_another_server, a_kill_undoes_no_move,
              a_full_tape_is_blanked_in_place_and_nothing_outside_is,
              a_huge_folder_fits_in_a_session, every_drive_writes_the_tape_that_the_robot_reports]:
    check()
    print(check.__name__)
