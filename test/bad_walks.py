"""Gives the walker bad arguments, lists that it can't use, and names that could fake a report."""
import itertools
import os
import re
from pathlib import Path

from harness import expect_report, expect_stop, lines, make, walk

UNCLOSED_SET = "line 1: a [ has no ] before the end of the name"


def link_to(target):
    return lambda path: os.symlink(target, path)


def file_with(text):
    return lambda path: Path(path).write_text(text)


def test_the_option_goes_before_the_one_folder():
    make({})
    for arguments in "", "--copy-lists", "tree --copy-lists", "--copy-lists tree tree", "-x tree":
        expect_stop(walk(arguments.split()), "usage: syncwalk [--copy-lists] FOLDER", status=2)


def test_a_missing_folder_stops_the_walk():
    expect_stop(walk(["missing"]), "missing: No such file or directory")


def test_a_full_output_stops_the_walk():
    make({"tree/.syncignore": lines("*"), "tree/a": ""})
    result = walk(prepare=lambda: os.dup2(os.open("/dev/full", os.O_WRONLY), 1))
    expect_stop(result, "can't write the report")


def make_folders_with_bad_lists(*top_list):
    make({
        "tree/.syncignore": lines(*top_list),
        "tree/lost+found/": "",
        "tree/node_modules/.syncignore": lines("["),
        "tree/node_modules/a.md": "",
        "tree/tmp/.syncignore": lines("final: *", "!a.md"),
        "tree/tmp/a.md": "",
    })
    os.mkfifo("tree/lost+found/.syncignore")


def test_nothing_is_opened_in_a_folder_that_is_sealed_from_above():
    # Root may enter any folder, so lost+found also has a list that would stop the walk.
    make_folders_with_bad_lists("final: node_modules/", "final: /lost+found/", "!*.md")
    os.chmod("tree/lost+found", 0o000)
    result = walk()
    os.chmod("tree/lost+found", 0o700)
    expect_report(result, [
        "include .syncignore",
        "exclude lost+found  (.syncignore:2: final: /lost+found/)",
        "skip    lost+found  (.syncignore:2: final: /lost+found/)",
        "exclude node_modules  (.syncignore:1: final: node_modules/)",
        "skip    node_modules  (.syncignore:1: final: node_modules/)",
        "include tmp",
        "skip    tmp  (tmp/.syncignore:1: final: *)",
    ])


def test_a_broken_list_stops_the_walk_in_an_excluded_folder_that_is_not_sealed():
    # That's so whether or not an exception holds the folder open.
    for last_line in "!*.md", "":
        make_folders_with_bad_lists("node_modules/", "final: /lost+found/", last_line)
        result = walk()
        assert result.status == 1, result
        assert result.error == f"syncwalk: node_modules/.syncignore: {UNCLOSED_SET}\n", result


def expect_list_to_stop_the_walk(make_list, reason):
    """Expects the walk to end before anything in the list's folder is reported."""
    make({"tree/.a": "", "tree/src/a.c": ""})
    make_list("tree/.syncignore")
    expect_stop(walk(), f".syncignore: {reason}")


def test_a_broken_list_stops_the_walk():
    expect_list_to_stop_the_walk(file_with(lines("secret[")), UNCLOSED_SET)


def test_a_list_that_cannot_be_read_or_might_never_end_stops_the_walk():
    for make_list in os.mkdir, os.mkfifo, link_to("/dev/urandom"):
        expect_list_to_stop_the_walk(make_list, "not a regular file")


def test_a_list_that_is_a_link_to_itself_stops_the_walk():
    expect_list_to_stop_the_walk(link_to(".syncignore"), "Too many levels of symbolic links")


def test_a_link_to_a_list_that_has_gone_is_not_taken_for_having_no_list():
    expect_list_to_stop_the_walk(link_to("unmounted/list"), "No such file or directory")


def test_whatever_has_the_name_of_a_list_is_obeyed_or_stops_the_walk():
    makers = {"a list": file_with(lines("secret")), "a folder": os.mkdir, "a pipe": os.mkfifo}
    for target in "/dev/null", "gone", "gone/list", "secret/list", ".syncignore":
        makers[f"a link to {target}"] = link_to(target)

    for what, folder, links in itertools.product(makers, ["tree", "tree/inner"], range(3)):
        make({f"{folder}/secret": ""})
        name = ".syncignore"
        for link in range(links):
            os.symlink(f"link{link}", f"{folder}/{name}")
            name = f"link{link}"
        makers[what](f"{folder}/{name}")

        result = walk()
        verdicts = [line.split()[0] for line in result.lines if "secret" in line]
        expected = (0, ["exclude"]) if what == "a list" else (1, [])
        assert (result.status, verdicts) == expected, (what, folder, links, result)


def test_a_name_cannot_add_a_line_to_the_report():
    make({
        "tree/.syncignore": lines("*.key"),
        "tree/a\ninclude secret.key\nb": "",
        "tree/secret.key": "",
    })
    expect_report(walk(), [
        "include .syncignore",
        r"include a\012include secret.key\012b",
        "exclude secret.key  (.syncignore:1: *.key)",
    ])


def test_no_byte_in_a_path_a_cited_line_or_an_error_is_printed_as_a_control_character():
    def control_characters(text):
        return re.findall("[\x00-\x1f\x7f]", text)

    for code in range(1, 256):
        byte = os.fsdecode(bytes([code]))
        if byte == "/":
            continue  # No name has a slash.

        # This line has the byte in it, unless that's an LF, and closes the inner folder.
        line = f"[a\\{byte}b]*/".replace("\n", "")
        name = f"a{byte}b"
        path = f"tree/{name}/.syncignore"
        make({path: line, f"tree/{name}/{name}/": ""})
        result = walk()
        assert (result.status, control_characters(result.report)) == (0, ["\n"] * 4), result

        for make_list in file_with(lines("[")), os.mkfifo, link_to("gone"):
            os.remove(path)
            make_list(path)
            result = walk()
            assert (result.status, control_characters(result.error)) == (1, ["\n"]), result
