#!/usr/bin/env python3
"""Orders some records of a large program, with and without its earlier report."""
import os
import random
import re
from pathlib import Path

from programs import check, program

random.seed(1)
records, functions = program(50_000, 5_000, 8, 50_000)
first, second = (set(list(records)[start::10]) for start in range(2))
roomy = first | second
check("a tenth ordered:", records, functions, percent=25, ordered=first, roomy=roomy)
os.rename("last.report", "old.report")

# Those lose the word and others gain it. Only the latter may move.
check("another:", records, functions, percent=25, keep="old.report", ordered=second, roomy=roomy)
moved = set(re.findall("^changed:  record (.*)", Path("last.report").read_text(), re.MULTILINE))
assert moved and moved <= second
