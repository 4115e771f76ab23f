"""Runs the C programs that check their own answers."""
import subprocess


def expect_success(program):
    result = subprocess.run([f"../{program}"], capture_output=True, text=True)
    assert result.returncode == 0, f"status {result.returncode}\n{result.stdout}{result.stderr}"


def test_the_c_interface():
    expect_success("test_api")


def test_guarded_questions_as_the_readme_asks_them():
    expect_success("test_guarded")


def test_the_benchmark_needs_nothing_from_the_system_but_memory():
    expect_success("sandboxed_bench")
