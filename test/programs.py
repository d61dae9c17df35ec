"""Draws programs, runs the built tool on them, and checks its reports against the rules."""
import os
import random
import re
import subprocess
from dataclasses import dataclass

# The percentage of waste that's enough for any padding.
ROOMY = 700


@dataclass
class Program:
    records: dict  # Each name has its fields' sizes.
    functions: list  # Each is its fields and its records.
    percent: int = 25  # This is passed as --waste.
    hot: frozenset = frozenset()  # A function that reads one of these fields has the most calls.
    ordered: frozenset = frozenset()  # These records get that word.
    roomy: frozenset = frozenset()  # These may waste ROOMY percent.

    def text(self):
        lines = [
            f"record {name} {{ {', '.join(f'{field}: {size}' for field, size in sizes.items())} }}"
            + (" ordered" if name in self.ordered else "")
            + (f" waste {ROOMY}%" if name in self.roomy else "")
            for name, sizes in self.records.items()
        ] + [
            f"function g{i} {{ {', '.join(fields)} }} from {{ {', '.join(types)} }}"
            f" calls {10**9 if self.hot & set(fields) else 1}"
            for i, (fields, types) in enumerate(self.functions)
        ]
        return "\n".join(lines)


def checked_report(title, program, *options):
    """Returns the tool's report, once it has passed the checks and a second run has agreed."""
    text, arguments = program.text(), ["--waste", f"{program.percent}%", *options]
    report = run(text, arguments)
    assert run(text, arguments) == report, "two runs gave different answers"
    check(program, report)
    print(f"{title}: {count_lookups(report)} by table")
    return report


def run(text, arguments):
    command = [os.environ["PROGRAM"], *arguments]
    return subprocess.run(
        command, input=text, text=True, capture_output=True, check=True, timeout=60
    ).stdout


def count_lookups(report):
    return len(re.findall(r"table\[\d+\] +\d loads", report))


def check(program, report):
    paragraphs = [[line.split() for line in part.splitlines()[1:]] for part in report.split("\n\n")]
    assert len(paragraphs) == len(program.records) + len(program.functions) + 1

    offsets, tables = {}, {}
    for record, rows in zip(program.records, paragraphs):
        tables[record] = {row[0]: int(row[2]) for row in rows if row[1] == "="}
        offsets[record] = {row[2]: int(row[0]) for row in rows if row[1] != "="}
        check_layout(program, record, offsets[record])

    for function, rows in zip(program.functions, paragraphs[len(program.records):]):
        check_accesses(function, rows, offsets, tables)


def check_layout(program, record, offsets):
    sizes = program.records[record]
    spans = sorted([(0, 8)] + [(offsets[field], size) for field, size in sizes.items()])
    gaps = [b[0] - a[0] - a[1] for a, b in zip(spans, spans[1:])]
    assert min(gaps) >= 0, f"{record} has an overlap"
    allowed = ROOMY if record in program.roomy else program.percent
    assert sum(gaps) * 100 <= sum(sizes.values()) * allowed, f"{record} wastes too much"
    assert all(start % min(size & -size, 8) == 0 for start, size in spans), record
    if record in program.ordered:
        end = 8
        for field, size in sizes.items():
            assert offsets[field] == end + -end % min(size & -size, 8), record
            end = offsets[field] + size


def check_accesses(function, rows, offsets, tables):
    fields, types = function
    assert [row[0] for row in rows] == fields
    for field, way, offset, *_ in rows:
        wanted = [offsets[record][field] for record in types]
        if way == "direct":
            assert set(wanted) == {int(offset)}, (field, types)
        else:
            assert len(set(wanted)) > 1, (field, types)
            assert [tables[record][way] for record in types] == wanted, (field, types)


def draw(record_count, name_count, width, function_count):
    """Returns records with `width` fields, and functions that a few of them reach."""
    names = [f"f{i}" for i in range(name_count)]
    sizes = {name: random.choice([1, 2, 4, 8, 8, 12, 16]) for name in names}
    records, owners = {}, {}
    for i in range(record_count):
        records[f"R{i}"] = {name: sizes[name] for name in random.sample(names, width)}
        for name in records[f"R{i}"]:
            owners.setdefault(name, []).append(f"R{i}")

    functions = []
    for name in random.choices(list(owners), k=function_count):
        types = random.sample(owners[name], min(len(owners[name]), random.randint(1, 6)))
        functions.append(([name], types))

    return Program(records, functions)
