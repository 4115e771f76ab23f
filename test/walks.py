"""Walks folders that stay as they are, and checks what's reported."""
import os
import subprocess

from harness import expect_report, make, walk


def test_there_may_be_more_nested_folders_than_open_files():
    make({})
    paths = ["/".join("d" * depth) for depth in range(1, 2001)]
    subprocess.run(["mkdir", "-p", paths[-1]], cwd="tree", check=True)
    expect_report(walk(open_files=1024), [f"include {path}" for path in paths])
    subprocess.run(["rm", "-r", "tree"], check=True)


def test_each_folder_is_found_again_on_the_way_back_up():
    make({})
    paths = ["/".join("d" * depth) for depth in range(1, 41)]
    os.makedirs(f"tree/{paths[-1]}")
    for path in paths:
        os.mkdir(f"tree/{path}/e")
    expected = [f"include {path}" for path in paths] + [f"include {path}/e" for path in paths[::-1]]
    for open_files in 5, 6, 16, 1024:
        expect_report(walk(open_files=open_files), expected)


def test_a_path_that_is_too_long_to_open_stops_the_walk():
    folder = "/".join(["d" * 254] * 16)
    for size in 4095, 4096:
        make({})
        path = f"{folder}/".ljust(size, "f")
        subprocess.run(["mkdir", "-p", folder], cwd="tree", check=True)
        subprocess.run(["touch", os.path.basename(path)], cwd=f"tree/{folder}", check=True)
        result = walk()
        if size < 4096:
            assert (result.status, result.lines[-1]) == (0, f"include {path}"), result
        else:
            assert result.status == 1, result
            assert result.error == f"syncwalk: {path}: File name too long\n", result
