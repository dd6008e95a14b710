#!/usr/bin/env python3
"""Floods a full hall whose server shares a core with three busy loops. Everyone reads, so nobody may be cut off."""
import os
import subprocess
import sys

from crowd import NAMES, Hall
from harness import serving

BUSY_LOOP = "import time\nend = time.monotonic() + 90\nwhile time.monotonic() < end: pass"

with serving() as server:
    hall = Hall()
    ann, bob = hall.seat_two("start")
    crowd = [hall.enter(name) for name in NAMES[:498]]
    loops = [subprocess.Popen([sys.executable, "-c", BUSY_LOOP]) for _ in range(3)]
    try:
        for process in loops + [server]:
            os.sched_setaffinity(process.pid, {max(os.sched_getaffinity(0))})
        hall.flood(crowd[:24], "join", "leave")
        hall.flood(crowd[24:34], "say x")
        hall.run(40)
    finally:
        for process in loops:
            process.kill()
