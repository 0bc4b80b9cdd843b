#!/usr/bin/env -S python3 -B
"""Tries the largest library on real files, with links, kills, other servers and many clients."""
import collections
import contextlib
import itertools
import os
import pathlib
import random
import struct
import subprocess
import threading
from concurrent.futures import ThreadPoolExecutor

from harness import (
    BACKUP, CONFIG_GET_TAPE_INFO, ENV, FORWARD_FILES, LABEL_SIZE, MIB, NO_TAPE_LOADED_ERR,
    RESTORE, CheckCondition, Server, blank_tapes, command, opaque, refusal, run_checks, words)

DRIVES, SLOTS = range(256, 256 + 16), range(1024, 1024 + 1000)
LARGEST = [f"--drives={len(DRIVES)}", f"--slots={len(SLOTS)}"]
BARCODE_SIZE = 32
NAMES = [f"{index:0{BARCODE_SIZE}}" for index in range(len(SLOTS))]
INITIALIZE_ELEMENT_STATUS = bytes([7, 0, 0, 0, 0, 0])
TAPE_IS_OPEN, MAY_NOT_BLANK = "53/02", "27/00"
random.seed(1)


def try_move(robot, source, destination):
    try:
        robot.move(source, destination)
    except CheckCondition as error:
        return error.args[0]
    return "good"


def only_files_with_barcodes_take_slots():
    blank_tapes("odd", ["a", "", "b b", os.fsdecode(b"\xff")])
    os.mkdir("odd/folder.tape")
    pathlib.Path("outside").touch()
    for name, target in [("dangling", "gone"), ("loop", "loop.tape"), ("out", "../outside")]:
        os.symlink(target, f"odd/{name}.tape")
    with Server("odd", *LARGEST) as server:
        assert server.open_robot().places() == {"a": SLOTS[0]}
        assert server.log().count("stays outside") == 3


def a_tape_is_open_through_a_link_or_another_server():
    blank_tapes("links", ["a", "b"])
    os.link("links/a.tape", "links/hard.tape")
    os.symlink("a.tape", "links/soft.tape")
    with Server("links", *LARGEST) as server, Server("links") as plain:
        robot, client, other = server.open_robot(), server.sign_in(), plain.sign_in()
        for mode, name in itertools.product([0o600, 0o400], ["a", "hard", "soft"]):
            os.chmod("links/a.tape", mode)
            client.open(name, RESTORE)
            for slot in [SLOTS[0], SLOTS[2], SLOTS[3]]:
                assert try_move(robot, slot, DRIVES[0]) == TAPE_IS_OPEN
            client.close()
        other.open("b", RESTORE)
        assert try_move(robot, SLOTS[1], DRIVES[0]) == TAPE_IS_OPEN
        other.close()
        robot.move(SLOTS[1], DRIVES[0])
        robot.move(SLOTS[3], DRIVES[1])

        second = subprocess.run(command("links", *LARGEST), env=ENV, capture_output=True, timeout=20)
        assert second.returncode == 1 and b"another server" in second.stderr


def a_kill_undoes_no_move():
    blank_tapes("kills", NAMES + [f"extra-{index}" for index in range(1000)])
    told = dict(zip(NAMES, SLOTS))
    asked = told
    for _ in range(10):
        with Server("kills", *LARGEST) as server:
            robot = server.open_robot()
            assert robot.places() in [told, asked]
            assert server.log().count("stays outside") == 1000
            told = robot.places()
            threading.Timer(random.uniform(0.05, 0.2), server.process.kill).start()
            with contextlib.suppress(ConnectionError, struct.error):
                while True:
                    index = random.randrange(-len(DRIVES), 0)
                    name, drive, slot = NAMES[index], DRIVES[index], SLOTS[index]
                    asked = {**told, name: drive if told[name] == slot else slot}
                    robot.move(told[name], asked[name])
                    told = asked


def a_full_tape_is_blanked_in_place_and_nothing_outside_is():
    blank_tapes("blanking", NAMES[:998])
    full, escaped, hard = (pathlib.Path(f"blanking/{NAMES[index]}.tape") for index in [0, 1, 998])
    os.link(full, hard)
    outside = pathlib.Path("precious")
    outside.write_bytes(b"precious")
    blank_slot = SLOTS[-1]
    options = [*LARGEST, f"--blank-slot={blank_slot}"]
    with Server("blanking", *options) as server, Server("blanking") as plain:
        robot, other = server.open_robot(), plain.sign_in()
        escaped.unlink()
        escaped.symlink_to("../precious")
        assert try_move(robot, SLOTS[1], blank_slot) == MAY_NOT_BLANK
        assert outside.read_bytes() == b"precious"

        other.open(NAMES[0], BACKUP)
        other.write(random.randbytes(MIB))
        assert try_move(robot, SLOTS[0], blank_slot) == TAPE_IS_OPEN
        other.close()
        assert full.stat().st_size == MIB + 4 * LABEL_SIZE
        os.truncate(full, 1 << 30)
        robot.move(SLOTS[0], blank_slot)
        assert full.stat().st_size == 0 and full.samefile(hard)
    with Server("blanking", *options) as server:
        assert server.open_robot().places()[NAMES[0]] == blank_slot


def a_huge_folder_fits_in_a_session():
    blank_tapes("huge", [f"{index:0{BARCODE_SIZE}}" for index in range(100_000)])
    with Server("huge", *LARGEST) as server:
        robot = server.open_robot()
        robot.execute(INITIALIZE_ELEMENT_STATUS)
        assert list(robot.places()) == NAMES
        one_model = words(1) + opaque(b"virtual tape")
        assert robot.call(CONFIG_GET_TAPE_INFO).startswith(one_model + words(100_000 + len(DRIVES)))


def every_drive_writes_the_tape_that_the_robot_reports():
    blank_tapes("busy", NAMES)
    with Server("busy", *LARGEST) as server:
        robot, turn = server.open_robot(), threading.Lock()
        for slot, drive in zip(SLOTS, DRIVES[:-1]):
            robot.move(slot, drive)

        def write_barcodes(index):
            client, written = server.sign_in(), []
            for _ in range(30):
                if error := refusal(client.open, f"drive{index}", BACKUP):
                    assert error == NO_TAPE_LOADED_ERR
                else:
                    with turn:
                        [name] = [name for name, at in robot.places().items() if at == DRIVES[index]]
                    client.mtio(FORWARD_FILES, 1000)
                    client.write(name.encode())
                    client.close()
                    written.append(name)
                with turn:
                    [empty] = set(DRIVES) - set(robot.places().values())
                    for source in random.sample(sorted(set(DRIVES) - {empty}), len(DRIVES) - 1):
                        answer = try_move(robot, source, empty)
                        if answer == "good":
                            break
                        assert answer == TAPE_IS_OPEN
            return written

        with ThreadPoolExecutor(len(DRIVES)) as threads:
            written = threads.map(write_barcodes, range(len(DRIVES)))
            counts = collections.Counter(itertools.chain(*written))
    assert counts
    for name in NAMES:
        file = pathlib.Path(f"busy/{name}.tape").read_bytes()
        starts = range(LABEL_SIZE, len(file), BARCODE_SIZE + 4 * LABEL_SIZE)  # a record, and a mark
        assert [file[at:at + BARCODE_SIZE] for at in starts] == [name.encode()] * counts[name]


run_checks([only_files_with_barcodes_take_slots, a_tape_is_open_through_a_link_or_another_server,
            a_kill_undoes_no_move, a_full_tape_is_blanked_in_place_and_nothing_outside_is,
            a_huge_folder_fits_in_a_session, every_drive_writes_the_tape_that_the_robot_reports])
