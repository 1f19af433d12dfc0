#!/usr/bin/env python3
"""Checks that a user can prove all the package's claims. They don't get its proofs/found/."""
from new_project import new_project, run

with new_project():
    run("stet", "prove", "deps")
