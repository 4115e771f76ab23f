"""Walks folders that change during the walk.

The walker is held just before one of its system calls while the change is made. Each of its calls
gets a turn, so the tests don't depend on luck, or on which calls it makes.
"""
import ctypes
import itertools
import os
import shutil
import time
from pathlib import Path

from harness import finish_walk, make, start_walk, walk

PTRACE_TRACEME, PTRACE_DETACH, PTRACE_SYSCALL = 0, 17, 24
libc = ctypes.CDLL(None, use_errno=True)


def ptrace(request, process):
    if libc.ptrace(request, process, None, None) != 0:
        raise OSError(ctypes.get_errno(), "ptrace")


def walk_with_change(moment, change, open_files):
    """Walks `tree`, and calls `change` once the walker has made `moment` system calls.

    If that returns a function, it's called after the walker's next system call. Returns whether the
    walker got as far as that moment, and the walk.
    """
    walker = start_walk(open_files=open_files, prepare=lambda: ptrace(PTRACE_TRACEME, 0))

    # The walker stops as it starts, and then at both ends of each call.
    was_held = has_stopped(walker) and advance(walker, 2 * moment + 1)
    if was_held:
        undo = change()
        if undo and advance(walker, 2):
            undo()
        if walker.returncode is None:
            ptrace(PTRACE_DETACH, walker.pid)
    return was_held, finish_walk(walker)


def has_stopped(walker):
    """Waits for the walker to stop, and returns False if it ends instead."""
    _, status = os.waitpid(walker.pid, 0)
    if not os.WIFSTOPPED(status):
        walker.returncode = os.waitstatus_to_exitcode(status)
    return os.WIFSTOPPED(status)


def advance(walker, stops):
    for _ in range(stops):
        ptrace(PTRACE_SYSCALL, walker.pid)
        if not has_stopped(walker):
            return False
    return True


def walks(files, change, open_files=1024):
    """Gives a walk for each moment at which the change can come."""
    for moment in itertools.count():
        make(files)
        was_held, result = walk_with_change(moment, change, open_files)
        if not was_held:
            assert moment > 0, result
            return
        yield result


def replace_by_link(path, target):
    os.rename(path, "outside/moved")
    os.symlink(os.path.abspath(target), path)


def test_a_folder_that_becomes_a_link_is_not_entered():
    files = {
        "tree/.syncignore": "final: /private/",
        "tree/p/": "",
        "tree/private/id_rsa": "",
        "outside/keys/id_rsa": "",
    }
    for target in "tree/private", "outside/keys":
        for result in walks(files, lambda: replace_by_link("tree/p", target)):
            assert not any("id_rsa" in line for line in result.lines), result
            assert result.status == 0 or (
                result.status == 1 and result.error.startswith("syncwalk: p: ")
            ), result


def test_a_link_that_replaces_a_folder_above_the_walker_is_not_entered():
    files = {"tree/.syncignore": "final: /private/", "tree/p/q/a": "", "tree/private/q/id_rsa": ""}
    for result in walks(files, lambda: replace_by_link("tree/p", "tree/private")):
        assert not any("id_rsa" in line for line in result.lines), result


def folder_with_a_list(path, secret, other):
    """Has files before and after its subfolder. Its own list is all that excludes the secret."""
    names = [f"{side}.{kind}" for side in "az" for kind in (secret, other)]
    return {f"{path}/.syncignore": f"/*.{secret}"} | {f"{path}/{name}": "" for name in names}


FOLDERS = ["p", "p/q", "p/q/r"]
NESTED = {"tree/.syncignore": "final: /private/", "tree/z": ""}
for each in FOLDERS:
    NESTED |= folder_with_a_list(f"tree/{each}", secret="key", other="txt")

# With 5, the walker has only two besides its standard streams, and can't keep its way back open.
LIMITS = [1024, 5]


def report_of(files, change=lambda: None):
    make(files)
    change()
    result = walk()
    assert result.status == 0, result
    return result.lines


def test_a_replaced_folder_is_reported_as_it_was_or_as_it_is_or_is_named():
    # The others have the same names in them, and lists that say the opposite.
    files = dict(NESTED)
    for each in "tree/private", "outside/other":
        files |= folder_with_a_list(each, secret="txt", other="key") | {f"{each}/q/r/id_rsa": ""}

    def by_folder(path):
        os.rename(path, "outside/moved")
        os.rename("outside/other", path)

    def by_file(path):
        os.rename(path, "outside/moved")
        Path(path).touch()

    def by_link_inside(path):
        replace_by_link(path, "tree/private")

    def by_link_outside(path):
        replace_by_link(path, "outside/other")

    before = report_of(files)
    replacements = [by_folder, by_file, by_link_inside, by_link_outside]
    for folder, replace, open_files in itertools.product(FOLDERS, replacements, LIMITS):
        change = lambda: replace(f"tree/{folder}")
        after = report_of(files, change)
        for result in walks(files, change, open_files):
            case = folder, replace.__name__, open_files, result
            if result.status == 0:
                assert result.lines in (before, after), case
            else:
                assert result.status == 1 and result.error.startswith(f"syncwalk: {folder}: "), case
                assert result.lines == before[: len(result.lines)], case


def test_a_folder_that_is_made_again_is_not_taken_for_the_old_one():
    def remake():
        time.sleep(0.02)  # A file system's clock moves in ticks.
        shutil.rmtree("tree/p")
        os.makedirs("tree/p/z/id_rsa")  # The new `p` may get the old one's inode number.
        Path("tree/p/.syncignore").write_text("final: *")

    for open_files in LIMITS:
        for result in walks({"tree/p/q/r/": "", "tree/p/z": ""}, remake, open_files):
            assert not any("id_rsa" in line for line in result.lines), result


def test_the_walk_goes_on_past_a_file_that_is_deleted():
    files = {"tree/.syncignore": "*.tmp", "tree/a.tmp": "", "tree/b.txt": ""}
    for result in walks(files, lambda: os.remove("tree/a.tmp")):
        lines = [line for line in result.lines if line != "exclude a.tmp  (.syncignore:1: *.tmp)"]
        assert (result.status, lines) == (0, ["include .syncignore", "include b.txt"]), result


def test_the_walk_goes_on_past_a_folder_that_is_removed():
    files = {"tree/.syncignore": "*.tmp", "tree/a/": "", "tree/b.txt": ""}
    for result in walks(files, lambda: os.rmdir("tree/a")):
        lines = [line for line in result.lines if line != "include a"]
        assert (result.status, lines) == (0, ["include .syncignore", "include b.txt"]), result


def test_whatever_goes_the_rest_is_reported():
    def delete(path):
        shutil.rmtree(path) if os.path.isdir(path) else os.remove(path)

    def move_away(path):
        os.rename(path, "outside/moved")

    before = report_of(NESTED)
    paths = FOLDERS + ["p/q/z.key"]
    for path, remove, open_files in itertools.product(paths, [delete, move_away], LIMITS):
        gone = [line for line in before if f"{line.split()[1]}/".startswith(f"{path}/")]
        errors = []
        for result in walks(NESTED, lambda: remove(f"tree/{path}"), open_files):
            case = path, remove.__name__, open_files, result
            if result.status == 0:
                # What has gone is reported up to some point, and nothing else is affected.
                left_out = gone[len(gone) - len(before) + len(result.lines) :]
                assert result.lines == [line for line in before if line not in left_out], case
            else:
                assert result.status == 1 and result.lines == before[: len(result.lines)], case
                errors.append(result.error)

        # Only a list that goes between being found and being opened stops the walk.
        lost = [each for each in FOLDERS if remove is delete and f"{each}/".startswith(f"{path}/")]
        expected = {f"syncwalk: {each}/.syncignore: No such file or directory\n" for each in lost}
        assert set(errors) == expected, (path, remove.__name__, open_files, errors)


def test_a_folder_that_goes_and_comes_back_is_not_walked_without_its_list():
    def move_away_and_back():
        os.rename("tree/p", "outside/moved")
        return lambda: os.rename("outside/moved", "tree/p")

    for result in walks({"tree/p/.syncignore": "*.key", "tree/p/a.key": ""}, move_away_and_back):
        assert result.status == 0 and "include p/a.key" not in result.lines, result
