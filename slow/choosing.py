#!/usr/bin/env python3
"""Does as test/choosing.py for a wet month on 25 million cells, which takes minutes and 8 GB.

Run it in an empty folder, with the built program's path in $PROGRAM.
"""
import pathlib
import sys

sys.path.insert(0, str(pathlib.Path(__file__).resolve().parent.parent / "test"))
from choosing import check_choosing

check_choosing(side=5000, span=30, masks=93, share=1 / 12, block=50, per_day=3)
