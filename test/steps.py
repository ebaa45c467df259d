#!/usr/bin/env python3
"""Carries out the built program's steps on a real disk, and lists them for 100,000 namesakes."""
import json
import os
import subprocess


def run(*arguments):
    return subprocess.run([os.environ["PROGRAM"], *arguments], capture_output=True, timeout=60)


def read_json(*arguments):
    return json.loads(run("--json", *arguments).stdout)


def on_disk(top, path):
    """In the JSON, a byte b that isn't UTF-8 is the character U+10FE00 + b."""
    pieces = (bytes([ord(c) - 0x10FE00]) if "\U0010FE80" <= c <= "\U0010FEFF" else c.encode() for c in path)
    return top + b"/" + b"".join(pieces)


def write_new(path, rows):
    os.makedirs(os.path.dirname(path), exist_ok=True)
    with open(path, "xb") as file:
        file.write(rows)


def read(path):
    with open(path, "rb") as file:
        return file.read()


def all_rows(top):
    paths = [os.path.join(folder, name) for folder, _, names in os.walk(top) for name in names]
    return sorted(row for path in paths for row in read(path).splitlines())


# Each file's rows are its own path, once for a small file and ten times for a large one.
for team in [b"BOS", b"bos", b"\xff", b"NULL"]:
    for game in [b"1", b"2", b"%FE"]:
        for name, count in [(b"events.csv", 1), (b"tracking\xfe.parquet", 10), (b"old", 10)]:
            path = b"d/team=%s/game=%s/%s" % (team, game, name)
            write_new(path, (path + b"\n") * count)
for path in [b"d/team=BOS/merged-1.csv", b"d/team=bos/game=1/_SUCCESS"]:
    write_new(path, path + b"\n")
for path in [b"d/team=BOS/old", b"d/team=NULL/game=2/empty"]:
    os.mkdir(path)

options = ["d", "--keep", "team", "--small", "100", "-w", "team=BOS", "-w", "game=2"]
promised = read_json(*options)["proposed"]
rows = all_rows(b"d")
for step in read_json("--steps", *options)["steps"]:
    path = on_disk(b"d", step["path"])
    sources = [on_disk(b"d", source["path"]) for source in step["sources"]]
    if step["action"] == "remove":
        os.rmdir(path)
    else:
        write_new(path, b"".join(read(source) for source in sources))
        for source in sources:
            os.remove(source)
    assert all_rows(b"d") == rows, step

after = read_json(*options)
assert [answer["cost"] for answer in after["questions"]] == promised["costs"]
assert after["files"] == promised["files"]
assert sorted(folder for folder, _, _ in os.walk(b"d")) == [
    b"d",
    b"d/team=BOS",
    b"d/team=BOS/old",
    b"d/team=NULL",
    b"d/team=NULL/game=2",
    b"d/team=NULL/game=2/empty",
    b"d/team=__HIVE_DEFAULT_PARTITION__",
    b"d/team=bos",
    b"d/team=bos/game=1",
    b"d/team=\xff",
]

os.symlink("team=BOS", "d/latest")
refused = run("d", "--steps")
assert refused.returncode == 3 and refused.stdout == b"" and b"latest" in refused.stderr

# Searching from 2 for each of these files would take five billion tries.
COUNT = 100_000
for game in range(COUNT):
    write_new(f"same/game={game}/tracking.snappy.parquet", b"")

steps = read_json("same", "--steps", "--small", "0", "--keep", "")["steps"]
names = ["tracking.snappy.parquet"] + [f"tracking-{n}.snappy.parquet" for n in range(2, COUNT + 1)]
folders = sorted((f"game={game}" for game in range(COUNT)), reverse=True)
assert [step["path"] for step in steps] == names + folders
