#!/usr/bin/env python3
# Runs the built program with --region, on registers of a country's size.
import sys

sys.dont_write_bytecode = True
from harness import country, expect_counts, run_program, serve_registers


def is_in_first_region(finding):
    entries = finding["cyrillic"] + finding["latin"]
    return any(entry["path"][0] in ("Ұлытау 0", "Ūlytau 0") for entry in entries)


def test_first_region():
    cyrillic, latin = country()
    port = serve_registers(cyrillic, latin[::-1])
    run = run_program(port, "--region", "c2")
    expect_counts(run, missing=350, outdated=350, correct=361 + 350 * 28)

    # Each link leads to the next village, so the first region has one that leads out and one that
    # leads in. Both registers are searched to the end.
    streets = [row[0][1:] for row in cyrillic if row[3] == "Иманов 0"]
    links = [(f"c{c}", f"l{l}") for c, l in zip(streets, streets[1:] + streets[:1])]
    own = expect_counts(
        run_program(port, "--region", "c2", links=links),
        missing=350, moved=351, outdated=350, correct=362 + 350 * 28,
    )
    whole = expect_counts(
        run_program(port, links=links),
        missing=7000, moved=7000, outdated=7000, correct=7221 + 7000 * 28,
    )
    assert own == [finding for finding in whole if is_in_first_region(finding)]


test_first_region()
