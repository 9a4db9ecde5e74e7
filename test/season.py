#!/usr/bin/env python3
"""Runs a season of passes over a million cells through the built program, $PROGRAM.

Its answers are compared with a model that keeps each row of cells as the bits of a number.
"""
import datetime
import filecmp
import random
import shutil

from helpers import records, run, write

SIDE, SWATH, PATCH = 1000, 250, 25
FULL_ROW = (1 << SIDE) - 1
rng = random.Random(1)


def write_pass(file, name, date, left, cloudiness):
    """Writes a scene with patches of cloud, and returns the clear cells of each row."""
    file.write(f"scene {name} {date} {left} 0\n")
    rows = []
    for _ in range(SIDE // PATCH):
        patches = ["x" if rng.random() < cloudiness else "o" for _ in range(SWATH // PATCH)]
        line = "".join(patch * PATCH for patch in patches)
        file.write(f"{line}\n" * PATCH)
        bits = int(line[::-1].replace("o", "1").replace("x", "0"), 2)
        rows += [(bits << (left + SWATH) >> SWATH) & FULL_ROW] * PATCH
    return rows


def gaps(scenes, names):
    rows = [FULL_ROW] * SIDE
    for name in names:
        rows = [row & ~clear for row, clear in zip(rows, scenes[name][1])]
    return rows


def check_strips(missing, min_height=None):
    options = ["--min-height", str(min_height)] if min_height else []
    least, missing = min_height or 1, list(missing)
    for column, row, width, height, count in (map(int, r) for r in records(run("strips", "order", *options))):
        assert width <= 10 and height >= least and 0 <= row <= max(SIDE, least) - height
        columns = ((1 << width) - 1) << column
        assert 0 < count == sum(bin(line & columns).count("1") for line in missing[row : row + height])
        for y in range(row, min(row + height, SIDE)):
            missing[y] &= ~columns
    assert not any(missing)


def check_closing(scenes, today):
    def fresh(day):
        return [name for name in scenes if day - 30 <= scenes[name][0] <= day]

    def count(rows):
        return sum(bin(row).count("1") for row in rows)

    outstanding, best = min((count(gaps(scenes, fresh(day))), day) for day in range(today + 1))
    shutil.copy("order", "closed")
    run("close", "closed")
    delivered = [name for _, name in records(run("deliver", "closed"))]
    assert set(delivered) <= set(fresh(best)) and count(gaps(scenes, delivered)) == outstanding
    assert all(count(gaps(scenes, set(delivered) - {name})) > outstanding for name in delivered)
    covered = SIDE**2 - outstanding
    assert run("status", "closed") == (
        f"{datetime.date(2020, 3, 1) + datetime.timedelta(best)}: closed, {covered} of {SIDE**2} cells covered "
        f"({covered * 10_000 // SIDE**2 / 100:.2f}%) by {len(delivered)} scenes, {outstanding} outstanding\n"
    )
    run("resume", "closed")
    assert filecmp.cmp("order", "closed", shallow=False)


def check_late_week(delayed, week, finished):
    """The season ends the same way if its last week's masks only come after a later pass."""
    write("later", "scene winter 2020-12-01 0 0\nx\n")
    run("add", delayed, "later")
    run("add", delayed, week)
    assert all(run(command, delayed) == run(command, finished) for command in ["status", "deliver"])


def check_season():
    write("region", ("#" * SIDE + "\n") * SIDE)
    run("new", "order", "region")

    # The first six weeks are too cloudy to finish in, so scenes age out. Each feed is a week's backlog.
    scenes = {}  # the day and the clear cells of each, by name
    for week in range(12):
        with open("passes", "w") as file:
            for day in range(week * 7, week * 7 + 7):
                date = datetime.date(2020, 3, 1) + datetime.timedelta(day)
                for track in range(5):
                    name, left = f"d{day}-{track}", track * SWATH - day * 37 % SWATH
                    scenes[name] = (day, write_pass(file, name, date, left, 0.9 if week < 6 else 0.5))
                recent = [name for name in scenes if scenes[name][0] >= day - 30]
                missing = gaps(scenes, recent)
                if not any(missing):
                    break

        shutil.copy("order", "delayed")
        printed = run("add", "order", "passes")
        if not any(missing):
            break
        outstanding = sum(bin(row).count("1") for row in missing)
        assert f"{date}: {SIDE**2 - outstanding} of {SIDE**2} cells covered, {outstanding} " in printed, printed
        for min_height in [None, 60, 400, 10**15]:
            check_strips(missing, min_height)
        if week == 5:
            check_closing(scenes, day)

    assert week >= 6 and f"{date}: complete" in printed, printed
    delivered = [name for _, name in records(run("deliver", "order"))]
    assert set(delivered) <= set(recent) and not any(gaps(scenes, delivered))
    assert all(any(gaps(scenes, set(delivered) - {name})) for name in delivered)

    check_late_week("delayed", "passes", "order")


if __name__ == "__main__":
    check_season()
