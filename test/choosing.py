#!/usr/bin/env python3
"""Times the commands that choose a delivery in the built program, $PROGRAM, against `status`."""
import datetime
import math
import random
import shutil

from helpers import CpuTime, own_folder, run, write

rng = random.Random(1)


def write_mask(file, side, share, block):
    """Draws a square in which about this share of the blocks is clear."""
    sky = (b"o" * round(share * 256)).ljust(256, b"x")
    for _ in range(side // block):
        marks = rng.randbytes(side // block).translate(sky).decode()
        file.write((marks.replace("o", "o" * block).replace("x", "x" * block) + "\n") * block)


def start_order(side, span, masks, share, block, per_day=1):
    """Feeds these masks to a new order, and writes the scene that would complete it to `last`."""
    write("region", ("#" * (side + 1) + "\n") * side)  # No mask reaches the last column.
    with open("passes", "w") as file:
        for n in range(masks):
            date = datetime.date(2010, 1, 1) + datetime.timedelta(n // per_day)
            file.write(f"scene s{n} {date} 0 0\n")
            write_mask(file, side, share, block)
    run("new", "order", "region", "--days", str(span))
    run("add", "order", "passes")
    write("last", f"scene last {date} 0 0\n" + run("map", "order").replace("o", "x").replace("#", "o"))


def seconds_to(command, *arguments, printing):
    shutil.copy("order", "copy")
    with CpuTime() as spent:
        assert printing in run(command, "copy", *arguments)
    return spent.total


@own_folder()
def check_choosing(**kind):
    start_order(**kind)
    commands = [(["status"], "outstanding"), (["best"], "best"), (["close"], "closed"), (["add", "last"], "complete")]

    # Other work on the machine only adds time, so each command is judged by the quicker of two runs.
    rounds = [[seconds_to(*command, printing=word) for command, word in commands] for _ in range(2)]
    status, *choosing = map(min, zip(*rounds))
    print(kind, f"status {status:.2f} s; best, close and add", *(f"{s / status:.1f}x" for s in choosing))
    assert max(choosing) < 5 * status, (kind, status, choosing)


if __name__ == "__main__":
    check_choosing(side=1000, span=365, masks=365, share=0.02, block=10)

    # The same goes however many masks share 30 million cells, and however thinly or finely they're
    # clear. None has aged, since that would slow `status` too.
    for masks in [50, 200, 800]:
        for block in [1, 10]:
            side = math.isqrt(30_000_000 // masks) // block * block
            share = rng.uniform(4, 20) / masks
            check_choosing(side=side, span=masks, masks=masks, share=share, block=block)
    check_choosing(side=400, span=200, masks=200, share=0.5, block=1)
