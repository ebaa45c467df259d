#!/usr/bin/env python3
"""Has the kernel report all that the built program does in a dataset.

Access times can't show this on a disk that's mounted with noatime, or for a file that's only opened.
"""
import ctypes
import os
import struct
import subprocess

# These are from inotify(7).
ACCESS, CLOSE_NOWRITE, OPEN, ALL_EVENTS, IS_FOLDER = 0x1, 0x10, 0x20, 0xFFF, 0x4000_0000
LISTING_EVENTS = {IS_FOLDER | event for event in (ACCESS, CLOSE_NOWRITE, OPEN)}

libc = ctypes.CDLL(None, use_errno=True)
watcher = libc.inotify_init1(os.O_NONBLOCK)
assert watcher >= 0, os.strerror(ctypes.get_errno())


def events_other_than_listing():
    found = []
    while True:
        try:
            events = os.read(watcher, 65536)
        except BlockingIOError:
            return found
        while events:
            _, mask, _, size = struct.unpack_from("iIII", events)
            if mask not in LISTING_EVENTS:
                found.append((hex(mask), events[16 : 16 + size].rstrip(b"\0")))
            events = events[16 + size :]


for path in ["d/a=1/x.csv", "d/a=1/y.csv", "d/a=01/z.parquet", "d/stray.csv", "d/_SUCCESS"]:
    os.makedirs(os.path.dirname(path), exist_ok=True)
    with open(path, "w") as file:
        file.write("rows")

for folder, _, _ in os.walk("d"):
    assert libc.inotify_add_watch(watcher, folder.encode(), ALL_EVENTS) >= 0

for options in [[], ["--json"], ["--all", "--keep", "", "--where", "a=1"], ["--steps"]]:
    run = subprocess.run([os.environ["PROGRAM"], "d", *options], stdout=subprocess.DEVNULL)
    assert run.returncode == (0 if "--steps" in options else 1)
    events = events_other_than_listing()
    assert events == [], events

# The watch would have noticed.
open("d/a=1/x.csv").close()
assert events_other_than_listing() != []
