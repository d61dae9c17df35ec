#!/usr/bin/env python3
"""Runs the built program on large inputs, and checks the printed layouts against the rules."""
import os
import random
import subprocess


def check(name, records, functions, percent, effort=1, hot=()):
    """Returns how many accesses use a table.

    records maps a name to its fields' sizes, and a function is its fields and its records. One
    that reads a field in `hot` is called more than all the rest.
    """
    lines = [
        f"record {record} {{ {', '.join(f'{field}: {size}' for field, size in sizes.items())} }}"
        for record, sizes in records.items()
    ] + [
        f"function g{i} {{ {', '.join(fields)} }} from {{ {', '.join(types)} }}"
        f" calls {10**9 if set(hot) & set(fields) else 1}"
        for i, (fields, types) in enumerate(functions)
    ]

    def run():
        command = [os.environ["PROGRAM"], "--waste", f"{percent}%", "--effort", str(effort)]
        text = "\n".join(lines)
        return subprocess.run(
            command, input=text, text=True, capture_output=True, check=True, timeout=60
        ).stdout

    report = run()
    assert run() == report, "two runs gave different answers"
    paragraphs = [[line.split() for line in part.splitlines()[1:]] for part in report.split("\n\n")]
    assert len(paragraphs) == len(records) + len(functions) + 1

    offsets, tables = {}, {}
    for (record, sizes), rows in zip(records.items(), paragraphs):
        tables[record] = {row[0]: int(row[2]) for row in rows if row[1] == "="}
        offsets[record] = {row[2]: int(row[0]) for row in rows if row[1] != "="}
        spans = sorted([(0, 8)] + [(offsets[record][f], size) for f, size in sizes.items()])
        gaps = [b[0] - a[0] - a[1] for a, b in zip(spans, spans[1:])]
        assert min(gaps) >= 0, f"{record} has an overlap"
        assert sum(gaps) * 100 <= sum(sizes.values()) * percent, f"{record} wastes too much"
        assert all(start % min(size & -size, 8) == 0 for start, size in spans), record

    lookups = 0
    for (fields, types), rows in zip(functions, paragraphs[len(records):]):
        assert [row[0] for row in rows] == fields
        for field, way, offset, *_ in rows:
            wanted = [offsets[record][field] for record in types]
            if way == "direct":
                assert set(wanted) == {int(offset)}, (field, types)
            else:
                lookups += 1
                assert len(set(wanted)) > 1, (field, types)
                assert [tables[record][way] for record in types] == wanted, (field, types)

    print(name, report.splitlines()[-4])
    return lookups


def program(record_count, name_count, width, function_count):
    """Returns records with `width` fields, and functions that a few of them reach."""
    names = [f"f{i}" for i in range(name_count)]
    sizes = {name: random.choice([1, 2, 4, 8, 8, 12, 16]) for name in names}
    records, owners = {}, {}
    for i in range(record_count):
        records[f"R{i}"] = {name: sizes[name] for name in random.sample(names, width)}
        for name in records[f"R{i}"]:
            owners.setdefault(name, []).append(f"R{i}")

    functions = []
    for name in random.choices(list(owners), k=function_count):
        types = random.sample(owners[name], min(len(owners[name]), random.randint(1, 6)))
        functions.append(([name], types))

    return records, functions


def families(count):
    """Returns families of three records, and two functions that link each family's tails.

    A family's low and high have a size of its own, and each is shared with a record that has no
    other field. With no waste they have to lie on both sides of the header, and the tail beyond
    them. So no two families that keep those direct can agree on the tail.
    """
    records, functions = {}, []
    for i in range(1, count + 1):
        family = [f"{r}{i}" for r in "ABC"]
        records.update({name: {"low": 8 * i, "high": 8 * i, "tail": 8} for name in family})
        functions += [(["tail"], family[:2]), (["tail"], family[1:])]
        for field in ["low", "high"]:
            records[f"{field}{i}"] = {field: 8 * i}
            functions.append(([field], family + [f"{field}{i}"]))

    random.shuffle(functions)
    return records, functions


random.seed(1)
check("many records:", *program(50_000, 5_000, 8, 100_000), percent=25)
check("wide records:", *program(8, 2_000, 1_000, 4_000), percent=0)

# This is too large for an effort of 1 to finish with, so each step up has something left to find.
crowded = program(5_000, 500, 8, 10_000)
greedy, usual, longer = (check(f"effort {n}:", *crowded, percent=25, effort=n) for n in range(3))
assert greedy > usual > longer, (greedy, usual, longer)

# However the families are linked into one group, the time has to stay in proportion to their
# number, and just the links between them need tables.
count = 20_000
records, functions = families(count)
for shape, links in {
    "one function": [[name for name in records if "tail" in records[name]]],
    "chain": [[f"A{i}", f"C{i + 1}"] for i in range(1, count)],
    "star": [["A1", f"C{i + 1}"] for i in range(1, count)],
    "tree": [[f"A{random.randint(1, i)}", f"C{i + 1}"] for i in range(1, count)],
}.items():
    linked = functions + [(["tail"], types) for types in links]
    assert check(f"{shape}:", records, linked, percent=0, hot=["low", "high"]) == len(links)
