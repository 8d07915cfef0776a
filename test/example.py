#!/usr/bin/env python3
# Runs the built program on the example, as README.md does.
import sys

sys.dont_write_bytecode = True
from harness import expect_counts, run_program, serve_example


def test_whole():
    expect_counts(
        run_program(serve_example()),
        missing=1, near_miss=1, mixed_alphabets=1, collision=1, ambiguous=1, outdated=1, correct=2,
        not_compared=2,
    )


def test_link():
    expect_counts(
        run_program(serve_example(), links=[("75", "e")]),
        missing=1, mismatch=1, mixed_alphabets=1, collision=1, ambiguous=1, outdated=1, correct=3,
    )


def test_region():
    run = run_program(serve_example(), "--region", "75")
    expect_counts(run, near_miss=1, mixed_alphabets=1, not_compared=2)


test_whole()
test_link()
test_region()
