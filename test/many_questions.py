#!/usr/bin/env python3
"""Checks that questions take time by the folder and not by the file, up to a million files."""
import datetime
import json
import os
import resource
import subprocess

FILES_A_DAY = 274


def day(number):
    return datetime.date(2015, 1, 1) + datetime.timedelta(number)


def make_days(top, days, files_a_day):
    """Links are much quicker to make than files, and each name counts."""
    first = f"{top}/date={day(0)}"
    os.makedirs(first)
    for part in range(files_a_day):
        open(f"{first}/{part}.parquet", "x").close()
    for number in range(1, days):
        folder = f"{top}/date={day(number)}"
        os.mkdir(folder)
        for part in range(files_a_day):
            os.link(f"{first}/{part}.parquet", f"{folder}/{part}.parquet")


def ask(top, questions, *options):
    command = [os.environ["PROGRAM"], top, "--json", "--questions", "-", *options]
    result = subprocess.run(command, input="\n".join(questions).encode(), capture_output=True, timeout=60)
    assert result.returncode in (0, 1), result.stderr
    return result.stdout


def cpu_seconds(*arguments):
    before = resource.getrusage(resource.RUSAGE_CHILDREN).ru_utime
    ask(*arguments)
    return resource.getrusage(resource.RUSAGE_CHILDREN).ru_utime - before


# With few folders, questions of any kind add little, whether files are merged, left or strays.
make_days("crowded", 10, 10_000)
kinds = [f"date >= {day(3)}", f"date in ({day(1)}, {day(2)})", f"date != {day(1)}", "date < 7", "absent = 1"]
for options in [[], ["--small", "0"], ["--layout", "other"], ["--steps"], ["--steps", "--layout", "other"]]:
    few = cpu_seconds("crowded", kinds, *options)
    many = cpu_seconds("crowded", kinds * 4000, *options)
    assert many < 3 * few + 1, (options, few, many)

make_days("decade", 3650, FILES_A_DAY)
months = [f"date between {day(start)} and {day(start + 30)}" for start in range(0, 3000, 3)]
for options, files_after in [([], 31), (["--small", "0"], 31 * FILES_A_DAY)]:
    report = json.loads(ask("decade", months, "--keep", "date", *options))
    today = {"files": 31 * FILES_A_DAY, "bytes": 0, "unsure_files": 0}
    assert [answer["cost"] for answer in report["questions"]] == [today] * 1000
    assert report["proposed"]["costs"] == [{**today, "files": files_after}] * 1000
