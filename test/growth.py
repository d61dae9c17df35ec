#!/usr/bin/env python3
"""Grows large programs, and checks what the built program keeps of their earlier reports."""
import os
import random
from pathlib import Path

from programs import check, program


def changes(name, records, functions):
    """Returns what's listed as changed since old.report."""
    check(name, records, functions, percent=25, keep="old.report")
    return Path("last.report").read_text().split("changed:  ")[1:]


def with_copies(records, functions, names):
    """Returns the program with a copy of each named record, which reaches the same functions."""
    copies = {f"{name}'": records[name] for name in names}
    return records | copies, [
        (fields, types + [f"{name}'" for name in types if f"{name}'" in copies])
        for fields, types in functions
    ]


random.seed(1)

# A copy of a type changes nothing, and a new field changes no direct access.
for count, name_count, function_count in [(500, 100, 1_500), (100_000, 10_000, 100_000)]:
    records, functions = program(count, name_count, 8, function_count)
    check(f"{count} types:", records, functions, percent=25)
    os.rename("last.report", "old.report")
    copied = with_copies(records, functions, list(records)[::50])
    assert changes("copies:", *copied) == ["nothing\n"]

    grown = {name: sizes | {"added": 1} for name, sizes in records.items()}
    listed = changes("a field more in each:", grown, functions)
    assert listed[:count] == [f"record {name}\n" for name in records]
    assert not any("was direct" in line for line in listed)
