#!/usr/bin/env python3
"""Checks that a lookup compares keys as often as `comparisons` says, without trusting any count,
and that adding or removing a key takes at most two searches.

`stet eval --cost` gives the work that a call does, which is the same on every run. With long keys,
one comparison more or less shows in it.
"""
import json
import subprocess

# A packed bucket, a spilled one, the smallest tree and a larger one.
SIZES = [5, 6, 9, 24]


def is_stored(size, number):
    return number % 2 == 1 and number < 2 * size


def lookups_for(size, number):
    """The calls that do nothing with this key but look it up."""
    return ["get", "has"] + (["put", "get_or_insert"] if is_stored(size, number) else ["remove"])


def changes_for(size, number):
    """The calls that add or remove this key. A tenth long key would rebuild the whole table."""
    if is_stored(size, number):
        return ["remove"]
    return [] if size == 9 else ["put"]


def measure(cases):
    lines = [f"look_up({size}, {number}, :{lookup})" for size, number, lookup in cases]
    command = ["stet", "eval", "sturdymap.stet", "--cost", "--json", "--for", "5m"]
    output = subprocess.run(command + lines, stdout=subprocess.PIPE, check=True).stdout
    runs = [line["cases"][0] for line in json.loads(output)["lines"]]
    assert len(runs) == len(cases) and all(run["ending"] == "finished" for run in runs)
    return {case: run["work"] for case, run in zip(cases, runs)}


keys = [(size, number) for size in SIZES for number in range(2 * size + 1)]
work = measure([
    (size, number, lookup)
    for size, number in keys
    for lookup in ["nothing", "by_hand"] + lookups_for(size, number) + changes_for(size, number)
])

# The first key of a flat bucket takes one test for equality, which is the cheaper comparison.
one_comparison = work[5, 1, "by_hand"] - work[5, 1, "nothing"]
assert one_comparison > 1000, "comparing long keys no longer shows in the work"

for size, number in keys:
    for lookup in lookups_for(size, number):
        extra = (work[size, number, lookup] - work[size, number, "by_hand"]) / one_comparison
        assert abs(extra) < 0.5, (
            f"{lookup} of key {number} among {size} does {extra:+.1f} uncounted comparisons' work"
        )

for size, number in keys:
    slowest_search = max(
        work[size, other, "by_hand"] - work[size, other, "nothing"] for other in range(2 * size + 1)
    )
    for change in changes_for(size, number):
        done = work[size, number, change] - work[size, number, "nothing"]
        assert done < 2 * slowest_search + one_comparison / 2, (
            f"{change} of key {number} among {size} does {done / slowest_search:.1f} searches' work"
        )
