#!/usr/bin/env python3
"""Orders some records of a large program, with and without its earlier report."""
import random
import re
from pathlib import Path

from programs import checked_report, draw

random.seed(1)
program = draw(50_000, 5_000, 8, 50_000)
first, second = (frozenset(list(program.records)[start::10]) for start in range(2))
program.roomy = first | second
program.ordered = first
Path("old.report").write_text(checked_report("a tenth ordered", program))

# Those lose the word and others gain it. Only the latter may move.
program.ordered = second
report = checked_report("another", program, "--keep", "old.report")
moved = set(re.findall("^changed:  record (.*)", report, re.MULTILINE))
assert moved and moved <= second
