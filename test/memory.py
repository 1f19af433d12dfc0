#!/usr/bin/env python3
"""Checks that a map gives its memory back, and keeps the room that's reserved.

`stet eval --cost` gives the most heap memory that a call holds, which is the same on every run.
"""
import json
import subprocess


def peaks(*lines):
    command = ["stet", "eval", "tests/memory.tests", "--cost", "--json", "--for", "5m"]
    output = subprocess.run(command + list(lines), stdout=subprocess.PIPE, check=True).stdout
    runs = [line["cases"][0] for line in json.loads(output)["lines"]]
    assert len(runs) == len(lines) and all(run["ending"] == "finished" for run in runs)
    return [run["peak_bytes"] for run in runs]


# A flood takes over a megabyte, and the smallest list that could be left behind takes 30 KB.
one, ten = peaks("flood_maps(1)", "flood_maps(10)")
assert one > 1_000_000, "a flood no longer shows in the memory"
assert (ten - one) / 9 < 10_000, f"a map keeps {(ten - one) // 9} bytes after a flood"

# After a shrink, a map has room for the 600 values that are reserved, and little else.
one, eleven = peaks("shrink_maps(1, 600)", "shrink_maps(11, 600)")
kept = (eleven - one) // 10
assert 600_000 < kept < 650_000, f"a map that reserved 600 KB keeps {kept} bytes"

# Filling a reservation takes no more memory, apart from the few buckets that spill.
empty, full = peaks("reserve_then_fill(20_000, 0)", "reserve_then_fill(20_000, 20_000)")
assert full - empty < 20_000, f"filling a reservation took {full - empty} more bytes"

# So does filling a copy that has reserved again, whether or not it was copied empty.
for held in [0, 5000]:
    before, full = peaks(*(f"reserve_in_copy_then_fill({held}, {n})" for n in [held, 20_000]))
    assert before > 40_000_000, "the map and its copy don't each have room for 20 MB of values"
    assert full - before < 20_000, f"filling a copy took {full - before} more bytes"
