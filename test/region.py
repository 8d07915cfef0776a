#!/usr/bin/env python3
# Runs the built program with --region: on the example, and on registers of a country's size.
import sys

sys.dont_write_bytecode = True
from run import PORT, country, findings_of, run_program, run_with_links, serve


def test_example():
    """README.md shows this run."""
    serve.start(PORT, serve.CYRILLIC, serve.LATIN)
    run = run_program(PORT, options=["--region", "75"])
    findings_of(run, near_miss=1, mixed_alphabets=1, not_compared=2)


def is_in_first_region(finding):
    entries = finding["cyrillic"] + finding["latin"]
    return any(entry["path"][0] in ("Ұлытау 0", "Ūlytau 0") for entry in entries)


def test_country():
    cyrillic, latin = country()
    serve.start(PORT + 1, cyrillic, latin[::-1])
    run = run_program(PORT + 1, options=["--region", "c2"])
    findings_of(run, missing=350, outdated=350, correct=361 + 350 * 28)

    # Each link leads to the next village, so the first region has one that leads out and one that
    # leads in. Both registers are searched to the end.
    streets = [row[0][1:] for row in cyrillic if row[3] == "Иманов 0"]
    links = [(f"c{c}", f"l{l}") for c, l in zip(streets, streets[1:] + streets[:1])]
    own = findings_of(
        run_with_links(PORT + 1, links, ["--region", "c2"]),
        missing=350, moved=351, outdated=350, correct=362 + 350 * 28,
    )
    whole = findings_of(
        run_with_links(PORT + 1, links),
        missing=7000, moved=7000, outdated=7000, correct=7221 + 7000 * 28,
    )
    assert own == [finding for finding in whole if is_in_first_region(finding)]


test_example()
test_country()
