#!/usr/bin/env python3
"""Builds the library and its C callers once, and runs each `test_` function of the modules below.

It runs in the package's folder. With arguments, it only runs the tests that have one in their name.
Each test starts in an empty folder of its own, and finds the programs in the folder above that.
"""
import os
import subprocess
import sys
import tempfile
import traceback
from concurrent.futures import ProcessPoolExecutor
from pathlib import Path

import bad_walks
import busy_walks
import programs
import walks
from harness import readme_block

PROGRAMS = {
    "test_api": ["hosts/c/test_api.c"],
    "test_guarded": ["hosts/c/test_guarded.c"],
    "sandboxed_bench": ["hosts/c/bench.c", "-DONLY_MEMORY", "test/sandbox.c"],
    # A static program starts in fewer system calls, and busy_walks has a walk for each.
    "syncwalk": ["hosts/c/syncwalk.c", "-static"],
    "sandboxed_syncwalk": ["hosts/c/syncwalk.c", "test/sandbox.c"],
}


def build(work):
    subprocess.run(["stet", "build", "pathskip.stet", "--lib", "c", "-o", work], check=True)

    # The guarded questions that are tested are README.md's own.
    Path(work, "readme_guarded.h").write_text(readme_block("Ask in a guarded call"))
    for name, arguments in PROGRAMS.items():
        subprocess.run(
            ["cc", "-O2", "-Wall", "-Wextra", "-Werror", "-iquote", work, *arguments]
            + [f"{work}/libpathskip.a", "-pthread", "-o", f"{work}/{name}"],
            check=True,
        )


def run(test, work):
    """Returns what went wrong, or None if the test passes."""
    os.chdir(tempfile.mkdtemp(dir=work))
    try:
        test()
    except Exception:
        return traceback.format_exc()


def main(words):
    tests = [
        test
        for module in (programs, busy_walks, walks, bad_walks)
        for name, test in vars(module).items()
        if name.startswith("test_") and (not words or any(word in name for word in words))
    ]
    if not tests:
        sys.exit("no test has such a name")

    work = tempfile.mkdtemp()
    try:
        build(work)
        with ProcessPoolExecutor() as pool:
            failures = list(pool.map(run, tests, [work] * len(tests)))
    finally:
        subprocess.run(["rm", "-rf", work], check=True)  # Python's own can't go 2,000 deep.

    for test, failure in zip(tests, failures):
        if failure:
            print(f"FAILED {test.__module__}.{test.__name__}\n{failure}")
    print(f"{failures.count(None)} of {len(tests)} tests passed")
    sys.exit(1 if any(failures) else 0)


if __name__ == "__main__":
    main(sys.argv[1:])
