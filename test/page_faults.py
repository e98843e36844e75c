#!/usr/bin/env python3
# Checks that the system doesn't have to find memory for a built program during a transfer.
import ctypes
import os
import subprocess
import sys

if sys.platform != "linux":
    with open(os.environ["SKIP_FILE"], "w") as reason:
        reason.write("counting page faults needs Linux")
    sys.exit(0)

os.makedirs("tmp", exist_ok=True)
subprocess.run(["stet", "build", "bench/page_faults.stet", "-o", "tmp/page_faults"], check=True)

# Linux merges small pages into huge ones when it likes, and whatever touches one just then has a
# fault. This turns that off for the programs below.
PR_SET_THP_DISABLE = 41
if ctypes.CDLL(None).prctl(*map(ctypes.c_ulong, [PR_SET_THP_DISABLE, 1, 0, 0, 0])) != 0:
    sys.exit("couldn't turn off huge pages")

# Between them, these make each of the lists that a transfer uses large. Each has a process of its
# own, since memory that's been used before has no faults.
cabinets = [
    (modules, bits, width)
    for modules in [1, 32, 1024, 4096, 32768]
    for bits, width in [(16, 1), (16, 16), (1024, 128)]
] + [(1, bits, bits) for bits in [1 << 16, 1 << 20, 1 << 27]]

codes = [
    subprocess.call(["tmp/page_faults", *map(str, cabinet), is_protected])
    for cabinet in cabinets
    for is_protected in "01"
]
sys.exit(1 if any(codes) else 0)
