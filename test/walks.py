"""Walks folders that stay as they are, and checks what's reported."""
import os
import subprocess
from pathlib import Path

from harness import Walk, expect_report, lines, make, readme_block, walk


def test_the_readme_example_prints_what_it_shows():
    os.mkdir("out")
    os.symlink("../../syncwalk", "out/syncwalk")
    commands, shown = readme_block("Try it", 1), readme_block("Try it", 2)
    result = subprocess.run(["sh", "-ec", commands], capture_output=True, text=True)
    expect_report(Walk(result.returncode, result.stdout, result.stderr), shown.splitlines())


def test_nested_lists_decide_and_a_link_counts_as_a_file():
    # The list in `src` is longer than the walker's first buffer.
    comments = [f"# comment {number}" for number in range(1, 1000)]
    make({
        "tree/.syncignore": lines("*.log", "build/", "cache/", "!/build/docs/*.pdf"),
        "tree/build/docs/guide.aux": "",
        "tree/build/docs/guide.pdf": "",
        "tree/build/obj/main.o": "",
        "tree/cache/.syncignore": lines("!index"),
        "tree/cache/blob": "",
        "tree/cache/index": "",
        "tree/src/.syncignore": lines(*comments, "!keep.log"),
        "tree/src/a.log": "",
        "tree/src/build": "",
        "tree/src/keep.log": "",
    })
    os.symlink("..", "tree/src/cache")
    expect_report(walk(), [
        "include .syncignore",
        "exclude build  (.syncignore:2: build/)",
        "exclude build/docs  (.syncignore:2: build/)",
        "exclude build/docs/guide.aux  (.syncignore:2: build/)",
        "include build/docs/guide.pdf  (.syncignore:4: !/build/docs/*.pdf)",
        "exclude build/obj  (.syncignore:2: build/)",
        "skip    build/obj  (.syncignore:2: build/)",
        "exclude cache  (.syncignore:3: cache/)",
        "exclude cache/.syncignore  (.syncignore:3: cache/)",
        "exclude cache/blob  (.syncignore:3: cache/)",
        "include cache/index  (cache/.syncignore:1: !index)",
        "include src",
        "include src/.syncignore",
        "exclude src/a.log  (.syncignore:1: *.log)",
        "include src/build",
        "include src/cache",
        "include src/keep.log  (src/.syncignore:1000: !keep.log)",
    ])


def test_keeping_only_c_files_copies_no_key_and_an_exception_for_docs_does_not_reopen_its_obj():
    make({
        "tree/.syncignore": lines("*", "!*/", "!*.c", "obj/", "!/docs/"),
        "tree/docs/obj/b.c": "",
        "tree/src/a.c": "",
        "tree/src/id_rsa": "",
    })
    expect_report(walk(), [
        "exclude .syncignore  (.syncignore:1: *)",
        "include docs  (.syncignore:5: !/docs/)",
        "exclude docs/obj  (.syncignore:4: obj/)",
        "skip    docs/obj  (.syncignore:4: obj/)",
        "include src  (.syncignore:2: !*/)",
        "include src/a.c  (.syncignore:3: !*.c)",
        "exclude src/id_rsa  (.syncignore:1: *)",
    ])


def test_copy_lists_includes_the_lists_but_no_other_hidden_file():
    make({
        "tree/.env": "",
        "tree/.syncignore": lines(".*"),
        "tree/p/.syncignore": lines("secret.txt"),
        "tree/p/secret.txt": "",
    })
    expect_report(walk(["--copy-lists", "tree"]), [
        "exclude .env  (.syncignore:1: .*)",
        "include .syncignore",
        "include p",
        "include p/.syncignore",
        "exclude p/secret.txt  (p/.syncignore:1: secret.txt)",
    ])
    expect_report(walk(), [
        "exclude .env  (.syncignore:1: .*)",
        "exclude .syncignore  (.syncignore:1: .*)",
        "include p",
        "exclude p/.syncignore  (.syncignore:1: .*)",
        "exclude p/secret.txt  (p/.syncignore:1: secret.txt)",
    ])


def test_copy_lists_walks_a_closed_folder_for_its_list_unless_a_final_line_matches_that():
    make({
        "tree/.syncignore": lines("build/", "cache/", "private/", "final: sealed/"),
        "tree/all/.syncignore": lines("*"),
        "tree/all/a": "",
        "tree/build/.syncignore": "",
        "tree/build/obj/": "",
        "tree/cache/deep/.syncignore": "",  # This is in a skipped folder, so it's never found.
        "tree/private/.syncignore": lines("final: /.syncignore"),
        "tree/sealed/.syncignore": lines("["),  # This would stop the walk if it were opened.
    })
    expect_report(walk(["--copy-lists", "tree"]), [
        "include .syncignore",
        "include all",
        "include all/.syncignore",
        "exclude all/a  (all/.syncignore:1: *)",
        "exclude build  (.syncignore:1: build/)",
        "include build/.syncignore",
        "exclude build/obj  (.syncignore:1: build/)",
        "skip    build/obj  (.syncignore:1: build/)",
        "exclude cache  (.syncignore:2: cache/)",
        "skip    cache  (.syncignore:2: cache/)",
        "exclude private  (.syncignore:3: private/)",
        "skip    private  (.syncignore:3: private/)",
        "exclude sealed  (.syncignore:4: final: sealed/)",
        "skip    sealed  (.syncignore:4: final: sealed/)",
    ])


def test_copy_lists_finds_and_obeys_a_list_that_would_have_been_skipped():
    make({
        "tree/.syncignore": lines("build/"),
        "tree/build/.syncignore": "",
        "tree/build/a/.syncignore": lines("!keep"),
        "tree/build/a/keep": "",
    })
    expect_report(walk(), [
        "include .syncignore",
        "exclude build  (.syncignore:1: build/)",
        "skip    build  (.syncignore:1: build/)",
    ])
    expect_report(walk(["--copy-lists", "tree"]), [
        "include .syncignore",
        "exclude build  (.syncignore:1: build/)",
        "include build/.syncignore",
        "exclude build/a  (.syncignore:1: build/)",
        "include build/a/.syncignore",
        "include build/a/keep  (build/a/.syncignore:1: !keep)",
    ])


def test_copy_lists_includes_a_linked_list_though_its_target_is_excluded():
    make({"tree/.gitignore": lines(".*")})
    os.symlink(".gitignore", "tree/.syncignore")
    expect_report(walk(["--copy-lists", "tree"]), [
        "exclude .gitignore  (.syncignore:1: .*)",
        "include .syncignore",
    ])


def test_the_walk_starts_at_the_given_folder_even_by_a_link_and_reads_no_list_above_it():
    make({"tree/.syncignore": lines("final: *.key"), "tree/shared/a.key": ""})
    os.symlink("tree", "--copy-lists")
    expect_report(walk(["tree/shared"]), ["include a.key"])
    for top in "tree", "./--copy-lists":
        expect_report(walk([top]), [
            "include .syncignore",
            "include shared",
            "exclude shared/a.key  (.syncignore:1: final: *.key)",
        ])


def test_a_top_folder_that_is_closed_is_skipped_whole():
    make({"tree/.syncignore": lines("*"), "tree/a": ""})
    expect_report(walk(), ["skip    .  (.syncignore:1: *)"])


def test_the_walker_needs_no_random_bytes_however_many_lists_there_are():
    folders = [f"p{number}" for number in range(1, 10)]
    make({f"tree/{folder}/.syncignore": lines("*.o") for folder in folders})
    expected = [f"include {folder}{rest}" for folder in folders for rest in ("", "/.syncignore")]
    expect_report(walk(program="sandboxed_syncwalk"), expected)


def test_a_long_list_of_plain_paths_does_not_slow_the_walk():
    def expect_quick_walk(top_list, some_lines):
        Path("tree/.syncignore").write_text(lines(*top_list))
        result = walk(seconds=10)
        assert (result.status, len(result.lines)) == (0, 60_002), (result.status, result.error)
        paths = {line.split()[1] for line in some_lines}
        found = [line for line in result.lines if line.split()[1] in paths]
        assert found == some_lines, found

    # A program writes such a list when people untick files.
    photos = [f"photos/IMG_{number:05}.jpg" for number in range(1, 60_001)]
    unticked = [f"/{photo}" for photo in photos[::2]]
    make({f"tree/{photo}": "" for photo in photos})
    expect_quick_walk(unticked, [
        "exclude photos/IMG_00001.jpg  (.syncignore:1: /photos/IMG_00001.jpg)",
        "include photos/IMG_00002.jpg",
        "exclude photos/IMG_59999.jpg  (.syncignore:30000: /photos/IMG_59999.jpg)",
    ])

    others = ["final: /photos/IMG_00005.jpg", "!IMG_0000?.jpg", "IMG_00003.jpg"]
    expect_quick_walk(unticked + others, [
        "include photos/IMG_00001.jpg  (.syncignore:30002: !IMG_0000?.jpg)",
        "include photos/IMG_00002.jpg  (.syncignore:30002: !IMG_0000?.jpg)",
        "exclude photos/IMG_00003.jpg  (.syncignore:30003: IMG_00003.jpg)",
        "exclude photos/IMG_00005.jpg  (.syncignore:30001: final: /photos/IMG_00005.jpg)",
        "exclude photos/IMG_00011.jpg  (.syncignore:6: /photos/IMG_00011.jpg)",
    ])


def test_there_may_be_more_nested_folders_than_open_files():
    make({})
    paths = ["/".join("d" * depth) for depth in range(1, 2001)]
    subprocess.run(["mkdir", "-p", paths[-1]], cwd="tree", check=True)
    expect_report(walk(open_files=1024), [f"include {path}" for path in paths])
    subprocess.run(["rm", "-r", "tree"], check=True)


def test_each_folder_is_found_again_on_the_way_back_up():
    make({})
    paths = ["/".join("d" * depth) for depth in range(1, 41)]
    os.makedirs(f"tree/{paths[-1]}")
    for path in paths:
        os.mkdir(f"tree/{path}/e")
    expected = [f"include {path}" for path in paths] + [f"include {path}/e" for path in paths[::-1]]
    for open_files in 5, 6, 16, 1024:
        expect_report(walk(open_files=open_files), expected)


def test_a_path_that_is_too_long_to_open_stops_the_walk():
    folder = "/".join(["d" * 254] * 16)
    for size in 4095, 4096:
        make({})
        path = f"{folder}/".ljust(size, "f")
        subprocess.run(["mkdir", "-p", folder], cwd="tree", check=True)
        subprocess.run(["touch", os.path.basename(path)], cwd=f"tree/{folder}", check=True)
        result = walk()
        if size < 4096:
            assert (result.status, result.lines[-1]) == (0, f"include {path}"), result
        else:
            assert result.status == 1, result
            assert result.error == f"syncwalk: {path}: File name too long\n", result
