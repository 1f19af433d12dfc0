#!/usr/bin/env python3
"""Checks that a program that says `must terminate` can be released with this package."""
from new_project import new_project, run

with new_project("must terminate\n\n"):
    run("stet", "release")
    assert run("out/main").splitlines()[0] == "ann came 2 times"
