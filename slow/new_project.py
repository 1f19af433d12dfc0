"""A user's new project, which has added this package and has README.md's first example as its main.

It has an empty cache of its own, so no proof that this machine has found before can help it.
"""
import contextlib
import os
import pathlib
import re
import subprocess
import tempfile

PACKAGE = pathlib.Path(__file__).resolve().parent.parent


def run(*command):
    """Returns what the command printed, and raises an error if it failed."""
    output = subprocess.run(command, stdout=subprocess.PIPE, text=True)
    print(output.stdout, end="")
    output.check_returncode()
    return output.stdout


def readme_block(language):
    """Returns README.md's first block in this language."""
    return re.search(f"```{language}\n(.*?)```", (PACKAGE / "README.md").read_text(), re.DOTALL)[1]


@contextlib.contextmanager
def new_project(first_lines=""):
    with tempfile.TemporaryDirectory() as folder:
        os.environ["STET_CACHE"] = f"{folder}/cache"
        run("stet", "new", f"{folder}/visits", "tool", "empty")
        os.chdir(f"{folder}/visits")
        run("stet", "add", PACKAGE, "local/sturdymap")
        pathlib.Path("src/main.stet").write_text(first_lines + readme_block("stet"))
        yield
