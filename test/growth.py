#!/usr/bin/env python3
"""Grows large programs, and checks what the built program keeps of their earlier reports."""
import random
from pathlib import Path

from programs import Program, checked_report, draw


def changes(title, program):
    """Returns what's listed as changed since old.report."""
    return checked_report(title, program, "--keep", "old.report").split("changed:  ")[1:]


def with_copies(program, names):
    """Returns the program with a copy of each named record, which reaches the same functions."""
    copies = {f"{name}'": program.records[name] for name in names}
    functions = [
        (fields, types + [f"{name}'" for name in types if f"{name}'" in copies])
        for fields, types in program.functions
    ]
    return Program(program.records | copies, functions)


random.seed(1)

# A copy of a type changes nothing, and a new field changes no direct access.
for count, name_count, function_count in [(500, 100, 1_500), (100_000, 10_000, 100_000)]:
    first = draw(count, name_count, 8, function_count)
    Path("old.report").write_text(checked_report(f"{count} types", first))
    copied = with_copies(first, list(first.records)[::50])
    assert changes("copies", copied) == ["nothing\n"]

    grown = {name: sizes | {"added": 1} for name, sizes in first.records.items()}
    listed = changes("a field more in each", Program(grown, first.functions))
    assert listed[:count] == [f"record {name}\n" for name in first.records]
    assert not any("was direct" in line for line in listed)
