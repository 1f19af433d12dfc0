#!/usr/bin/env python3
"""Checks that a program that says `must terminate` can be released with this package."""
from new_project import new_project, readme_block, run

with new_project("must terminate\n\n"):
    run("stet", "release")
    assert run("out/main") == readme_block("text")
