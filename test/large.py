#!/usr/bin/env python3
"""Runs the built program on a dataset of 100,000 files, on large files, and on a tree that's very deep."""
import json
import os
import resource
import subprocess


def survey(*arguments, exit_code=0):
    command = [os.environ["PROGRAM"], "--json", *arguments]
    result = subprocess.run(command, stdout=subprocess.PIPE)
    assert result.returncode == exit_code
    return json.loads(result.stdout)


def make_file(path, size, folder=None):
    file = os.open(path, os.O_CREAT | os.O_WRONLY, dir_fd=folder)
    os.ftruncate(file, size)
    os.close(file)


paths = []
for season in range(2015, 2025):
    for team in range(25):
        for game in range(40):
            folder = f"season={season}/team=T{team}/game={game}"
            os.makedirs(f"wide/{folder}")
            for part in range(10):
                paths.append(f"{folder}/{part}.parquet")
                make_file(f"wide/{paths[-1]}", 10_000)

report = survey("wide", "--where", "season >= 2023 and team = t7")
assert sorted(path for each in report["partitions"] for path in each["files"]) == sorted(paths)
assert report["questions"][0]["cost"] == {"files": 800, "bytes": 8_000_000, "unsure_files": 0}
assert report["proposed"]["layout"] == ["season", "team"]
assert len(report["merge_groups"]) == 250
for group in report["merge_groups"]:
    assert len(group["files"]) == 400
    assert all(path.startswith(group["partition"] + "/") for path in group["files"])
assert report["name_clashes"] == []

# With nothing merged, each team's 40 games of a season all have the same ten names.
clashes = survey("wide", "--small", "0", "--keep", "season,team")["name_clashes"]
assert len(clashes) == 2500 and all(len(clash["files"]) == 40 for clash in clashes)
assert sorted(path for clash in clashes for path in clash["files"]) == sorted(paths)

# A chain of 20,000 lists joins T1 and up, whichever end it's given from, and leaves T0 alone.
chain = [f"--same=team=T{team},T{team + 1}" for team in range(1, 20_001)]
report = survey("wide", "--where", "team = T20001", *chain, exit_code=1)
assert len(report["partitions"]) == 800
assert report["questions"][0]["cost"]["files"] == 96_000
assert report == survey("wide", "--where", "team = T20001", *reversed(chain), exit_code=1)

# By default, files below 32 MiB are merged into up to 128 MiB, and opening one costs 4 MiB.
MIB = 1 << 20
os.makedirs("sizes/a=1")
for name, size in enumerate([32 * MIB - 1] * 4 + [4, 1, 1, 32 * MIB]):
    make_file(f"sizes/a=1/{name}", size)

report = survey("sizes")
assert [group["bytes"] for group in report["merge_groups"]] == [128 * MIB, 2]
total = report["bytes"]
assert report["proposed"]["relative_work"] == (total + 3 * 4 * MIB) / (total + 8 * 4 * MIB)

# This path is longer than the kernel takes in one call, and has too many keys to try every subset.
os.mkdir("deep")
folder = os.open("deep", os.O_RDONLY)
for level in range(100):
    name = f"key{level}={'v' * 60}"
    os.mkdir(name, dir_fd=folder)
    folder = os.open(name, os.O_RDONLY, dir_fd=folder)
make_file("a", 1, folder)
make_file("b", 2, folder)

report = survey("deep")
assert len(report["layout"]) == 100 and report["merge_groups"][0]["bytes"] == 3

# The survey has to come back to each of 1,500 levels, and can't keep them all open.
os.mkdir("comb")
folder = os.open("comb", os.O_RDONLY)
paths = []
for level in range(1500):
    for name in ["further-down", "side"]:
        os.mkdir(name, dir_fd=folder)
    make_file("side/a", 1, folder)
    paths.append("further-down/" * level + "side/a")
    above, folder = folder, os.open("further-down", os.O_RDONLY, dir_fd=folder)
    os.close(above)

resource.setrlimit(resource.RLIMIT_NOFILE, (200, 200))
assert [stray["path"] for stray in survey("comb", exit_code=1)["strays"]] == paths[::-1]
