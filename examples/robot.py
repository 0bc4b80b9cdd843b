#!/usr/bin/env python3
"""PASSWORD=... robot.py HOST:PORT USER FILE TAPE...

Like rehearse.py, but keeps to a library's drive0, which has to be empty. The robot brings each tape
from its slot, and puts it back.
"""
import struct
import sys

import rehearse
from rehearse import TAPE_MTIO, opaque, words

SCSI_OPEN, SCSI_EXECUTE_CDB = 0x200, 0x206
MOVE_MEDIUM, READ_ELEMENT_STATUS = 0xA5, 0xB8
DATA_IN, WITH_BARCODES, UNLOAD = 1, 0x10, 6
DRIVE0 = 256
MAX_DATA = 0xFFFF


class CheckCondition(Exception):
    """Its argument is the sense code, such as "3B/0E"."""


class RobotClient(rehearse.Client):
    def __init__(self, address, user, password, report=print):
        super().__init__(address, user, password)
        self.call(SCSI_OPEN, opaque(b"robot"))
        self.report, self.slot = report, None

    def execute(self, cdb, max_data=0):
        flags = DATA_IN if max_data else 0
        reply = self.call(SCSI_EXECUTE_CDB, words(flags, 0, max_data) + opaque(cdb) + opaque(b""))
        status, _, size = struct.unpack_from(">3I", reply)
        if status:
            sense = reply[16:]
            raise CheckCondition(f"{sense[12]:02X}/{sense[13]:02X}")
        return reply[12:12 + size]

    def move(self, source, destination):
        self.execute(struct.pack(">B3xHH4x", MOVE_MEDIUM, source, destination))

    def places(self):
        """Returns each tape's address, by its barcode."""
        cdb = struct.pack(">BBHHI2x", READ_ELEMENT_STATUS, WITH_BARCODES, 0, 0xFFFF, MAX_DATA)
        pages, found = self.execute(cdb, MAX_DATA)[8:], {}
        while pages:
            end = 8 + int.from_bytes(pages[5:8], "big")
            for address, flags, barcode in struct.iter_unpack(">HB9x32s8x", pages[8:end]):
                if flags & 1:
                    found[barcode.decode().rstrip()] = address
            pages = pages[end:]
        return found

    def open(self, tape, mode):
        self.slot = self.places().get(tape) or sys.exit(f"{tape} isn't in the library")
        self.move(self.slot, DRIVE0)
        self.report(f"loaded {tape} from slot {self.slot}")
        super().open("drive0", mode)

    def close(self):
        self.call(TAPE_MTIO, words(UNLOAD, 1))
        super().close()
        self.move(DRIVE0, self.slot)


if __name__ == "__main__":
    rehearse.main(RobotClient, __doc__)
