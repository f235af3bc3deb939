#!/usr/bin/env python3
"""Runs the built program, $PROGRAM, on large samples, and checks its files with a reader of our own.

That reader follows README.md's account of the formats, as another program would.
"""
import collections
import csv
import datetime
import json
import os
import pathlib
import random
import struct
import subprocess
import sys
import zlib

EXAMPLE = pathlib.Path(__file__).resolve().parent.parent / "example"


def run(*arguments):
    return subprocess.run([os.environ["PROGRAM"], *arguments], check=True, stdout=subprocess.PIPE).stdout


def alignment(field):
    return 1 if field["type"].startswith("text") else field["size"]


def round_up(number, step):
    return -(-number // step) * step


def cell_of(field, value):
    kind = field["type"]
    if kind.startswith("text"):
        return value.rstrip(b"\0").decode()
    is_signed = kind.startswith(("i", "date"))
    number = int.from_bytes(value, "little", signed=is_signed)
    bits = 8 * len(value)
    if kind.endswith("?") and number == (-(1 << bits - 1) if is_signed else (1 << bits) - 1):
        return ""
    if kind.startswith("date"):
        return str(datetime.date(1970, 1, 1) + datetime.timedelta(number))
    return ["false", "true"][number] if kind.startswith("bool") else str(number)


def split_records(layout, file):
    count, _, checksum = struct.unpack("<QII", file[-16:])
    assert file[:8] == b"TAILS 1\n" and checksum == zlib.crc32(file[:-4])
    longest = 0
    for field in sorted(layout["fields"], key=lambda field: field["column"]):
        if field["column"] in layout.get("grew_from", []):
            longest = round_up(longest, layout["boundary"])
        longest += field["size"] + alignment(field) - 1
    width = round_up((round_up(longest, layout["boundary"]) // layout["boundary"]).bit_length(), 8) // 8
    lengths_start = len(file) - 16 - count * width
    start = 8
    for at in range(lengths_start, len(file) - 16, width):
        size = int.from_bytes(file[at : at + width], "little") * layout["boundary"]
        yield file[start : start + size]
        start += size
    assert start == lengths_start


def cell_in(record, field):
    end = field["offset"] + field["size"]
    return cell_of(field, record[field["offset"] : end]) if end <= len(record) else field["default"]


def check(declarations, sample, *options, at_most):
    """`at_most` is what the records take today. The search repeats exactly, so more is a step back."""
    report = run("plan", declarations, sample, "--out", "out", *options).decode()
    assert run("read", "out/layout.json", "out/records.bin") == pathlib.Path(sample).read_bytes()
    layout = json.loads(pathlib.Path("out/layout.json").read_text())
    file = pathlib.Path("out/records.bin").read_bytes()
    fields = sorted(layout["fields"], key=lambda field: field["column"])

    end = 0
    for field in fields:
        assert field["offset"] % alignment(field) == 0
        end = field["original_end"] = round_up(end, alignment(field)) + field["size"]

    original = proposed = 0
    cell_counts = [collections.Counter() for _ in fields]
    with open(sample, newline="") as text:
        rows = csv.reader(text)
        assert next(rows) == [field["name"] for field in fields]
        for row, record in zip(rows, split_records(layout, file), strict=True):
            filled_end = original_end = 0
            for field, cell, counts in zip(fields, row, cell_counts, strict=True):
                counts[cell] += 1
                end = field["offset"] + field["size"]
                assert cell == cell_in(record, field)
                if cell != field["default"]:
                    filled_end, original_end = max(filled_end, end), field["original_end"]
            assert len(record) == round_up(filled_end, layout["boundary"])
            proposed += len(record)
            original += round_up(original_end, layout["boundary"])

    assert proposed < original
    assert proposed <= at_most, f"{sample} now takes {proposed:,} bytes, and took {at_most:,}"
    lines = [" ".join(line.split()) for line in report.splitlines()]
    assert f"Proposed order, trimmed {proposed:,} {len(file):,}" in lines
    assert f"Original order, trimmed {original:,} {len(file) - proposed + original:,}" in lines
    check_rest_of_report(lines, layout, fields, cell_counts, len(file))
    return file


def check_rest_of_report(lines, layout, fields, cell_counts, file_size):
    count = cell_counts[0].total()
    whole = count * round_up(fields[-1]["original_end"], layout["boundary"])
    assert f"Records: {count:,}" in lines and f"Original order, whole {whole:,} {whole:,}" in lines
    tenths = (whole - file_size) * 1000 // whole
    assert f"Against whole records, the file saves {whole - file_size:,} bytes ({tenths / 10}%)." in lines
    for field, counts in zip(fields, cell_counts):
        default = field["default"]
        assert counts[default] == max(counts.values())
        filled = count - counts[default]
        assert f"{field['offset']} {field['name']} {field['type']} {filled:,} {default or '(blank)'}" in lines


def check_many_records():
    with open("many.csv", "w") as out:
        subprocess.run([sys.executable, EXAMPLE / "make_requests.py", "200000"], check=True, stdout=out)
    file = check(EXAMPLE / "requests.fields", "many.csv", at_most=21_731_880)

    # The threads finish in another order each time, and that mustn't show.
    run("plan", EXAMPLE / "requests.fields", "many.csv", "--out", "again")
    assert pathlib.Path("again/records.bin").read_bytes() == file


def check_many_fields():
    rng = random.Random(1)
    names = [f"f{column}" for column in range(1000)]
    kinds = ["i8?", "u16?", "i32?", "i64?", "text(3)", "text(25)"]
    pathlib.Path("wide.fields").write_text("".join(f"{name}: {rng.choice(kinds)}\n" for name in names))
    groups = [set(rng.sample(names, 5)) for _ in range(300)]
    with open("wide.csv", "w") as out:
        print(",".join(names), file=out)
        for group in rng.choices(groups, k=2000):
            print(",".join(str(rng.randrange(100)) if name in group else "" for name in names), file=out)
    check("wide.fields", "wide.csv", "--boundary", "1", at_most=4_332_612)


def check_growth(renames_per_month):
    """Adds fields to the example's layout for six months, and reads each month with the last layout.

    Each month, some of the kept fields may also pass their names round.
    """
    rng = random.Random(1)
    lines = [line.split("#")[0] for line in (EXAMPLE / "requests.fields").read_text().splitlines()]
    kinds = [line.split(":")[1] for line in lines if line.strip()]
    with open(EXAMPLE / "requests.csv", newline="") as text:
        header, *rows = csv.reader(text)
    months, defaults = [], [None] * len(header)
    for month in range(7):
        olds = rng.sample(header, renames_per_month) if month and renames_per_month else []
        renames = dict(zip(olds, olds[1:] + [f"name{month}"]))
        header = [renames.get(name, name) for name in header]
        for _ in range(month % 4):
            kind, default = rng.choice([("u8 = 7", "7"), ("i64?", ""), ("text(97)", ""), ("text(3) = a:b", "a:b")])
            header, defaults = header + [f"f{len(header)}"], defaults + [default]
            kinds.append(kind)
            rows = [row + [str(rng.randrange(9)) if rng.randrange(9) == 0 else default] for row in rows]
        pathlib.Path("month.fields").write_text("\n".join(f"{name}: {kind}" for name, kind in zip(header, kinds, strict=True)))
        with open("month.csv", "w", newline="") as text:
            csv.writer(text).writerows([header, *rows])
        keep = ["--keep", f"month{month - 1}/layout.json"] if month else []
        keep += [f"--rename={old}={new}" for old, new in renames.items()]
        run("plan", "month.fields", "month.csv", *keep, "--out", f"month{month}")
        months.append((json.loads(pathlib.Path(f"month{month}/layout.json").read_text()), rows))

    last = months[-1][0]
    fields = sorted(last["fields"], key=lambda field: field["column"])
    for month, (layout, rows) in enumerate(months):
        count = len(layout["fields"])
        assert last["fields"][:count] == [{**field, "name": header[field["column"]]} for field in layout["fields"]]
        expected = [row + defaults[count:] for row in rows]
        printed = run("read", "month6/layout.json", f"month{month}/records.bin").decode()
        assert list(csv.reader(printed.splitlines(keepends=True))) == [header, *expected]
        records = split_records(layout, pathlib.Path(f"month{month}/records.bin").read_bytes())
        assert [[cell_in(record, field) for field in fields] for record in records] == expected


check(EXAMPLE / "requests.fields", EXAMPLE / "requests.csv", at_most=22_448)
check_many_records()
check_many_fields()
check_growth(renames_per_month=0)
check_growth(renames_per_month=5)
