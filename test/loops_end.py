#!/usr/bin/env python3
"""Checks that every loop and recursion in the package is seen to end without the help of claims.

A program that says `must terminate` needs that, since its release doesn't read proved.stet.
"""
import json
import subprocess

command = ["stet", "check", "sturdymap.stet", "-v", "--json"]
report = json.loads(subprocess.run(command, capture_output=True, check=True).stdout)
assert report["diagnostics"], "the check no longer lists what it couldn't prove"
endless = [
    f"{each['at']['file']}:{each['at']['line']}"
    for each in report["diagnostics"]
    if each["code"] == "may-not-terminate"
]
assert not endless, f"these may not end: {', '.join(endless)}"
