#!/usr/bin/env python3
"""Runs the built program on large inputs, and checks the printed layouts against the rules."""
import random
from dataclasses import replace

from programs import Program, checked_report, count_lookups, draw


def families(count):
    """Returns families of three records, and two functions that link each family's tails.

    A family's low and high have a size of its own, and each is shared with a record that has no
    other field. With no waste they have to lie on both sides of the header, and the tail beyond
    them. So no two families that keep those direct can agree on the tail.
    """
    records, functions = {}, []
    for i in range(1, count + 1):
        family = [f"{r}{i}" for r in "ABC"]
        records.update({name: {"low": 8 * i, "high": 8 * i, "tail": 8} for name in family})
        functions += [(["tail"], family[:2]), (["tail"], family[1:])]
        for field in ["low", "high"]:
            records[f"{field}{i}"] = {field: 8 * i}
            functions.append(([field], family + [f"{field}{i}"]))

    random.shuffle(functions)
    return records, functions


random.seed(1)
checked_report("many records", draw(50_000, 5_000, 8, 100_000))
checked_report("wide records", replace(draw(8, 2_000, 1_000, 4_000), percent=0))

# This is too large for an effort of 1 to finish with, so each step up has something left to find.
crowded = draw(5_000, 500, 8, 10_000)
greedy, usual, longer = (
    count_lookups(checked_report(f"effort {n}", crowded, "--effort", str(n))) for n in range(3)
)
assert greedy > usual > longer, (greedy, usual, longer)

# However the families are linked into one group, the time has to stay in proportion to their
# number, and just the links between them need tables.
count = 20_000
records, functions = families(count)
for shape, links in {
    "one function": [[name for name in records if "tail" in records[name]]],
    "chain": [[f"A{i}", f"C{i + 1}"] for i in range(1, count)],
    "star": [["A1", f"C{i + 1}"] for i in range(1, count)],
    "tree": [[f"A{random.randint(1, i)}", f"C{i + 1}"] for i in range(1, count)],
}.items():
    linked = functions + [(["tail"], types) for types in links]
    program = Program(records, linked, percent=0, hot=frozenset({"low", "high"}))
    assert count_lookups(checked_report(shape, program)) == len(links)
