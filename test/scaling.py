#!/usr/bin/env python3
"""Checks that the built program, $PROGRAM, keeps its speed on very many scenes, days or strips."""
import datetime
import json

from helpers import CpuTime, own_folder, records, run, write


@own_folder()
def check_many_scenes():
    """Very many scenes, half of which are redundant, mustn't take time that grows as their square."""
    write("region", ("#" * 300 + "\n") * 300)
    with open("passes", "w") as file:
        for n in range(180_000):
            file.write(f"scene s{n} 2020-03-{1 + n // 6000:02} {n // 2 % 300} {n // 600}\no\n")
    run("new", "order", "region")
    run("add", "order", "passes")
    assert len(records(run("deliver", "order"))) == 90_000


def start_backlog(days):
    """Starts an order for two far corners, and writes 4,000 passes over this many days to `passes`."""
    write("region", "#" + "." * 1999 + "\n" + ("." * 2000 + "\n") * 1998 + "." * 1999 + "#\n")
    with open("passes", "w") as file:
        for n in range(4000):
            date = datetime.date(2010, 1, 1) + datetime.timedelta(n % days)
            file.write(f"scene north{n} {date} 0 0\no\nscene south{n} {date} 1999 1999\nx\n")
    run("new", "order", "region")


@own_folder()
def seconds_to_feed(days):
    start_backlog(days)
    with CpuTime() as spent:
        assert run("add", "order", "passes").endswith("1 of 2 cells covered, 1 outstanding\n")
    return spent.user


def check_backlog():
    """A backlog mustn't cost a look at the whole region for each of its days."""
    one_day, many_days = seconds_to_feed(1), seconds_to_feed(4000)
    assert many_days < 10 * one_day + 0.5, (one_day, many_days)


@own_folder()
def seconds_to_correct(days):
    """Undoes a wrong date in an order that has had a backlog, and feeds it a mask that's years late."""
    start_backlog(days)
    run("add", "order", "passes")
    write("late", "scene late 2009-01-01 1999 1999\no\n")
    with CpuTime() as spent:
        status = run("status", "order")
        run("advance", "order", "2022-01-01")
        assert run("rewind", "order", status[:10]).endswith(status)
        assert run("add", "order", "late").endswith(status)
    return spent.user


def check_corrections():
    """Loading a long history, or going through it again, mustn't cost a look at the region each day."""
    one_day, many_days = seconds_to_correct(1), seconds_to_correct(4000)
    assert many_days < 10 * one_day + 0.5, (one_day, many_days)


@own_folder()
def seconds_to_close(days):
    """Closes and resumes an order of a million cells, whose 60,000 scenes each show a new one."""
    side = 1000
    dates = [str(datetime.date(1930, 1, 1) + datetime.timedelta(n * days // 60_000)) for n in range(60_000)]
    kept = [dict(name=f"s{n}", taken=date, left=n % side, top=n // side, mask=["o"]) for n, date in enumerate(dates)]
    write("order", json.dumps(dict(span=14_999, today=dates[-1], region=dict(rows=["#" * side] * side), scenes=kept)))
    covered = 60_000 if days == 1 else 30_000
    with CpuTime() as spent:
        assert run("best", "order").startswith(f"{dates[covered - 1]}: best, {covered} of ")
        run("close", "order")
        assert len(records(run("deliver", "order"))) == covered
        run("resume", "order")
    return spent.user


def check_best_day():
    """Finding the best day mustn't cost a look at each cell, or at each fresh scene, for every day."""
    one_day, many_days = seconds_to_close(1), seconds_to_close(30_000)
    assert many_days < 3 * one_day + 0.5, (one_day, many_days)


def seconds_to_list(order, min_height, strip_count):
    with CpuTime() as spent:
        assert len(records(run("strips", order, "--min-height", str(min_height)))) == strip_count
    return spent.user


@own_folder()
def check_joining():
    """Joining 50,000 strips mustn't cost a look at all the added rows for each of them."""
    write("region", ("." * 10 + "\n") * 100_000 + ("#" * 10 + "\n" + "." * 10 + "\n") * 50_000)
    run("new", "order", "region")
    apart, joined = seconds_to_list("order", 1, 50_000), seconds_to_list("order", 150_000, 1)
    assert joined < 3 * apart + 0.5, (apart, joined)


if __name__ == "__main__":
    check_many_scenes()
    check_backlog()
    check_corrections()
    check_best_day()
    check_joining()
