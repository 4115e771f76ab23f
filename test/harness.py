"""What the tests share: making a folder, walking it, and checking how the walk ended."""
import os
import re
import resource
import shutil
import signal
import subprocess
from dataclasses import dataclass
from pathlib import Path

README = Path(__file__).resolve().parent.parent / "README.md"


def readme_block(heading, index=0):
    """Returns one of the fenced blocks that follow a heading in README.md."""
    section = README.read_text(encoding="utf-8").split(f"\n## {heading}\n")[1]
    return re.findall(r"^```\w*\n(.*?)^```$", section, re.DOTALL | re.MULTILINE)[index]


def lines(*each):
    return "".join(f"{line}\n" for line in each)


def make(files):
    """Makes `tree` and `outside` afresh, and then the files, from their paths and contents.

    A path that ends in / is a folder.
    """
    for folder in "tree", "outside":
        shutil.rmtree(folder, ignore_errors=True)
        os.mkdir(folder)
    for path, text in files.items():
        os.makedirs(os.path.dirname(path), exist_ok=True)
        if not path.endswith("/"):
            Path(path).write_bytes(os.fsencode(text))


@dataclass
class Walk:
    status: int
    report: str
    error: str

    @property
    def lines(self):
        return self.report.splitlines()


def start_walk(arguments=("tree",), program="syncwalk", open_files=1024, seconds=60, prepare=None):
    """Starts the walker, which is killed after `seconds`. `prepare` is called in its process."""

    def set_up():
        resource.setrlimit(resource.RLIMIT_NOFILE, (open_files, open_files))
        signal.alarm(seconds)
        if prepare:
            prepare()

    command = [f"../{program}", *arguments]
    with open("report", "w") as report, open("errors", "w") as errors:
        return subprocess.Popen(command, stdout=report, stderr=errors, env={}, preexec_fn=set_up)


def finish_walk(walker):
    status = walker.wait()
    report, error = (os.fsdecode(Path(name).read_bytes()) for name in ("report", "errors"))
    return Walk(status, report, error)


def walk(*arguments, **options):
    return finish_walk(start_walk(*arguments, **options))


def expect_report(result, expected_lines):
    """Expects a walk to have ended with status 0, and to have printed just these lines."""
    expected = lines(*expected_lines)
    assert (result.status, result.error) == (0, ""), (result.status, result.error)
    assert result.report == expected, f"the report is\n{result.report}and not\n{expected}"


def expect_stop(result, message, status=1):
    """Expects a walk to have printed this message, and nothing else."""
    assert result == Walk(status, "", f"syncwalk: {message}\n"), result
