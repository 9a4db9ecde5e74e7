#!/usr/bin/env python3
"""Runs a season of passes over a million cells through the built program, $PROGRAM.

Its answers are compared with a model that keeps each row of cells as the bits of a number.
"""
import datetime
import filecmp
import json
import os
import random
import resource
import shutil
import signal
import subprocess

SIDE, SWATH, PATCH = 1000, 250, 25
FULL_ROW = (1 << SIDE) - 1
rng = random.Random(1)


def run(*arguments):
    command = [os.environ["PROGRAM"], *arguments]
    return subprocess.run(command, check=True, stdout=subprocess.PIPE, text=True).stdout


def records(csv):
    return [line.split(",") for line in csv.splitlines()[1:]]


def write_pass(file, name, date, left, cloudiness):
    """Writes a scene with patches of cloud, and returns the clear cells of each row."""
    file.write(f"scene {name} {date} {left} 0\n")
    rows = []
    for _ in range(SIDE // PATCH):
        patches = ["x" if rng.random() < cloudiness else "o" for _ in range(SWATH // PATCH)]
        line = "".join(patch * PATCH for patch in patches)
        file.write(f"{line}\n" * PATCH)
        bits = int(line[::-1].replace("o", "1").replace("x", "0"), 2)
        rows += [(bits << (left + SWATH) >> SWATH) & FULL_ROW] * PATCH
    return rows


def gaps(names):
    rows = [FULL_ROW] * SIDE
    for name in names:
        rows = [row & ~clear for row, clear in zip(rows, scenes[name][1])]
    return rows


def check_strips(missing, min_height=None):
    options = ["--min-height", str(min_height)] if min_height else []
    least, missing = min_height or 1, list(missing)
    for column, row, width, height, count in (map(int, r) for r in records(run("strips", "order", *options))):
        assert width <= 10 and height >= least and 0 <= row <= max(SIDE, least) - height
        columns = ((1 << width) - 1) << column
        assert 0 < count == sum(bin(line & columns).count("1") for line in missing[row : row + height])
        for y in range(row, min(row + height, SIDE)):
            missing[y] &= ~columns
    assert not any(missing)


def check_closing(today):
    def fresh(day):
        return [name for name in scenes if day - 30 <= scenes[name][0] <= day]

    def count(rows):
        return sum(bin(row).count("1") for row in rows)

    outstanding, best = min((count(gaps(fresh(day))), day) for day in range(today + 1))
    shutil.copy("order", "closed")
    run("close", "closed")
    delivered = [name for _, name in records(run("deliver", "closed"))]
    assert set(delivered) <= set(fresh(best)) and count(gaps(delivered)) == outstanding
    assert all(count(gaps(set(delivered) - {name})) > outstanding for name in delivered)
    covered = SIDE**2 - outstanding
    assert run("status", "closed") == (
        f"{datetime.date(2020, 3, 1) + datetime.timedelta(best)}: closed, {covered} of {SIDE**2} cells covered "
        f"({covered * 10_000 // SIDE**2 / 100:.2f}%) by {len(delivered)} scenes, {outstanding} outstanding\n"
    )
    run("resume", "closed")
    assert filecmp.cmp("order", "closed", shallow=False)


with open("region", "w") as file:
    file.write(("#" * SIDE + "\n") * SIDE)
run("new", "order", "region")

# The first six weeks are too cloudy to finish in, so scenes age out. Each feed is a week's backlog.
scenes = {}
for week in range(12):
    with open("passes", "w") as file:
        for day in range(week * 7, week * 7 + 7):
            date = datetime.date(2020, 3, 1) + datetime.timedelta(day)
            for track in range(5):
                name, left = f"d{day}-{track}", track * SWATH - day * 37 % SWATH
                scenes[name] = (day, write_pass(file, name, date, left, 0.9 if week < 6 else 0.5))
            recent = [name for name in scenes if scenes[name][0] >= day - 30]
            missing = gaps(recent)
            if not any(missing):
                break

    shutil.copy("order", "delayed")
    printed = run("add", "order", "passes")
    if not any(missing):
        break
    outstanding = sum(bin(row).count("1") for row in missing)
    assert f"{date}: {SIDE**2 - outstanding} of {SIDE**2} cells covered, {outstanding} " in printed, printed
    for min_height in [None, 60, 400, 10**15]:
        check_strips(missing, min_height)
    if week == 5:
        check_closing(day)

assert week >= 6 and f"{date}: complete" in printed, printed
delivered = [name for _, name in records(run("deliver", "order"))]
assert set(delivered) <= set(recent) and not any(gaps(delivered))
assert all(any(gaps(set(delivered) - {name})) for name in delivered)

# The same season ends the same way if that last week's masks only come after a later pass.
with open("later", "w") as file:
    file.write("scene winter 2020-12-01 0 0\nx\n")
run("add", "delayed", "later")
run("add", "delayed", "passes")
assert all(run(command, "delayed") == run(command, "order") for command in ["status", "deliver"])

# Very many scenes, half of which are redundant, mustn't take time that grows as their square.
with open("region", "w") as file:
    file.write(("#" * 300 + "\n") * 300)
with open("passes", "w") as file:
    for n in range(180_000):
        file.write(f"scene s{n} 2020-03-{1 + n // 6000:02} {n // 2 % 300} {n // 600}\no\n")
run("new", "tiles", "region")
run("add", "tiles", "passes")
assert len(records(run("deliver", "tiles"))) == 90_000


def seconds_to_feed(order, days):
    """Feeds a new order 4,000 passes over two far corners, spread over this many days."""
    with open("passes", "w") as file:
        for n in range(4000):
            date = datetime.date(2010, 1, 1) + datetime.timedelta(n % days)
            file.write(f"scene north{n} {date} 0 0\no\nscene south{n} {date} 1999 1999\nx\n")
    run("new", order, "region")
    before = resource.getrusage(resource.RUSAGE_CHILDREN).ru_utime
    assert run("add", order, "passes").endswith("1 of 2 cells covered, 1 outstanding\n")
    return resource.getrusage(resource.RUSAGE_CHILDREN).ru_utime - before


# A backlog mustn't cost a look at the whole region for each of its days.
with open("region", "w") as file:
    file.write("#" + "." * 1999 + "\n" + ("." * 2000 + "\n") * 1998 + "." * 1999 + "#\n")
one_day, many_days = seconds_to_feed("rush", 1), seconds_to_feed("backlog", 4000)
assert many_days < 10 * one_day + 0.5, (one_day, many_days)


def seconds_to_correct(order):
    """Undoes a wrong date in one of those orders, and feeds it a mask that's years late."""
    with open("passes", "w") as file:
        file.write("scene late 2009-01-01 1999 1999\no\n")
    before = resource.getrusage(resource.RUSAGE_CHILDREN).ru_utime
    status = run("status", order)
    run("advance", order, "2022-01-01")
    assert run("rewind", order, status[:10]).endswith(status)
    assert run("add", order, "passes").endswith(status)
    return resource.getrusage(resource.RUSAGE_CHILDREN).ru_utime - before


# Nor must loading the order that keeps those days, or going through them again.
one_day, many_days = seconds_to_correct("rush"), seconds_to_correct("backlog")
assert many_days < 10 * one_day + 0.5, (one_day, many_days)


def seconds_to_close(days):
    """Closes and resumes an order of a million cells, whose 60,000 scenes each show a new one."""
    dates = [str(datetime.date(1930, 1, 1) + datetime.timedelta(n * days // 60_000)) for n in range(60_000)]
    kept = [dict(name=f"s{n}", taken=date, left=n % SIDE, top=n // SIDE, mask=["o"]) for n, date in enumerate(dates)]
    with open("history", "w") as file:
        json.dump(dict(span=14_999, today=dates[-1], region=dict(rows=["#" * SIDE] * SIDE), scenes=kept), file)
    covered = 60_000 if days == 1 else 30_000
    before = resource.getrusage(resource.RUSAGE_CHILDREN).ru_utime
    assert run("best", "history").startswith(f"{dates[covered - 1]}: best, {covered} of ")
    run("close", "history")
    assert len(records(run("deliver", "history"))) == covered
    run("resume", "history")
    return resource.getrusage(resource.RUSAGE_CHILDREN).ru_utime - before


# Finding the best day mustn't cost a look at each cell, or at each fresh scene, for every day.
one_day, many_days = seconds_to_close(1), seconds_to_close(30_000)
assert many_days < 3 * one_day + 0.5, (one_day, many_days)


def seconds_to_list(min_height, strip_count):
    before = resource.getrusage(resource.RUSAGE_CHILDREN).ru_utime
    assert len(records(run("strips", "dotted", "--min-height", str(min_height)))) == strip_count
    return resource.getrusage(resource.RUSAGE_CHILDREN).ru_utime - before


# Joining 50,000 strips mustn't cost a look at all the added rows for each of them.
with open("region", "w") as file:
    file.write(("." * 10 + "\n") * 100_000 + ("#" * 10 + "\n" + "." * 10 + "\n") * 50_000)
run("new", "dotted", "region")
apart, joined = seconds_to_list(1, 50_000), seconds_to_list(150_000, 1)
assert joined < 3 * apart + 0.5, (apart, joined)

# A command whose reader has gone is still done, and ends as other tools do.
reader, writer = os.pipe()
os.close(reader)
ended = subprocess.run([os.environ["PROGRAM"], "advance", "rush", "2011-01-01"], stdout=writer)
assert ended.returncode == -signal.SIGPIPE and run("status", "rush").startswith("2011-01-01: ")
