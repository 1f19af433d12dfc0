#!/usr/bin/env python3
"""Checks that a map gives its memory back.

`stet eval --cost` gives the most heap memory that a call holds, which is the same on every run.
"""
import json
import subprocess


def peaks(*lines):
    command = ["stet", "eval", "tests/memory.tests", "--cost", "--json", "--for", "5m"]
    output = subprocess.run(command + list(lines), stdout=subprocess.PIPE, check=True).stdout
    runs = [line["cases"][0] for line in json.loads(output)["lines"]]
    assert len(runs) == len(lines) and all(run["ending"] == "finished" for run in runs)
    return [run["peak_bytes"] for run in runs]


# A flood takes over a megabyte, and the smallest list that could be left behind takes 30 KB.
one, ten = peaks("flood_maps(1)", "flood_maps(10)")
assert one > 1_000_000, "a flood no longer shows in the memory"
assert (ten - one) / 9 < 10_000, f"a map keeps {(ten - one) // 9} bytes after a flood"
