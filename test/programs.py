"""Draws programs, runs the built tool on them, and checks its reports against the rules."""
import os
import random
import subprocess
from pathlib import Path


def check(name, records, functions, percent, effort=1, hot=(), keep=None, ordered=(), roomy=()):
    """Returns how many accesses use a table, and leaves the report in last.report.

    records maps a name to its fields' sizes, and a function is its fields and its records. One
    that reads a field in `hot` is called more than all the rest. `keep` names an earlier report.
    The records in `ordered` get that word, and those in `roomy` may waste enough for any padding.
    """
    lines = [
        f"record {record} {{ {', '.join(f'{field}: {size}' for field, size in sizes.items())} }}"
        + (" ordered" if record in ordered else "")
        + (" waste 700%" if record in roomy else "")
        for record, sizes in records.items()
    ] + [
        f"function g{i} {{ {', '.join(fields)} }} from {{ {', '.join(types)} }}"
        f" calls {10**9 if set(hot) & set(fields) else 1}"
        for i, (fields, types) in enumerate(functions)
    ]

    def run():
        command = [os.environ["PROGRAM"], "--waste", f"{percent}%", "--effort", str(effort)]
        command += ["--keep", keep] if keep else []
        text = "\n".join(lines)
        return subprocess.run(
            command, input=text, text=True, capture_output=True, check=True, timeout=60
        ).stdout

    report = run()
    assert run() == report, "two runs gave different answers"
    Path("last.report").write_text(report)
    paragraphs = [[line.split() for line in part.splitlines()[1:]] for part in report.split("\n\n")]
    assert len(paragraphs) == len(records) + len(functions) + 1

    offsets, tables = {}, {}
    for (record, sizes), rows in zip(records.items(), paragraphs):
        tables[record] = {row[0]: int(row[2]) for row in rows if row[1] == "="}
        offsets[record] = {row[2]: int(row[0]) for row in rows if row[1] != "="}
        spans = sorted([(0, 8)] + [(offsets[record][f], size) for f, size in sizes.items()])
        gaps = [b[0] - a[0] - a[1] for a, b in zip(spans, spans[1:])]
        assert min(gaps) >= 0, f"{record} has an overlap"
        allowed = 700 if record in roomy else percent
        assert sum(gaps) * 100 <= sum(sizes.values()) * allowed, f"{record} wastes too much"
        assert all(start % min(size & -size, 8) == 0 for start, size in spans), record
        if record in ordered:
            end = 8
            for field, size in sizes.items():
                assert offsets[record][field] == end + -end % min(size & -size, 8), record
                end = offsets[record][field] + size

    lookups = 0
    for (fields, types), rows in zip(functions, paragraphs[len(records):]):
        assert [row[0] for row in rows] == fields
        for field, way, offset, *_ in rows:
            wanted = [offsets[record][field] for record in types]
            if way == "direct":
                assert set(wanted) == {int(offset)}, (field, types)
            else:
                lookups += 1
                assert len(set(wanted)) > 1, (field, types)
                assert [tables[record][way] for record in types] == wanted, (field, types)

    print(name, report.split("\n\n")[-1].splitlines()[0])
    return lookups


def program(record_count, name_count, width, function_count):
    """Returns records with `width` fields, and functions that a few of them reach."""
    names = [f"f{i}" for i in range(name_count)]
    sizes = {name: random.choice([1, 2, 4, 8, 8, 12, 16]) for name in names}
    records, owners = {}, {}
    for i in range(record_count):
        records[f"R{i}"] = {name: sizes[name] for name in random.sample(names, width)}
        for name in records[f"R{i}"]:
            owners.setdefault(name, []).append(f"R{i}")

    functions = []
    for name in random.choices(list(owners), k=function_count):
        types = random.sample(owners[name], min(len(owners[name]), random.randint(1, 6)))
        functions.append(([name], types))

    return records, functions
