#!/usr/bin/env python3
# Runs the built program on registers of a country's size.
import sys

sys.dont_write_bytecode = True
from harness import country, expect_counts, run_program, serve_registers


def test_country():
    cyrillic, latin = country()
    run = run_program(serve_registers(cyrillic, latin[::-1]))
    findings = expect_counts(run, missing=7000, outdated=7000, correct=7221 + 7000 * 28)
    for finding in findings:
        if finding["latin"]:
            assert finding["cyrillic"][0]["id"][1:] == finding["latin"][0]["id"][1:], finding


def test_linked_country():
    """Of 21,000 links, a third are right, a third lead to the next village and a third are stale."""
    cyrillic, latin = country()
    right, moved, stale = (
        [row[0][1:] for row in cyrillic if row[3] == name] for name in ["Әуезов", "Иманов 0", "Достық"]
    )
    numbers = zip(right + moved + stale[::-1], right + moved[1:] + moved[:1] + stale[::-1])
    links = [(f"c{c}", f"l{l}") for c, l in numbers]
    findings = expect_counts(
        run_program(serve_registers(cyrillic, latin), links=links),
        missing=7000, moved=7000, outdated=7000, unused_link=7000, correct=7221 + 7000 * 28,
    )
    notes = [finding["notes"] for finding in findings if finding["kind"] == "unused_link"]
    assert notes == [[f"no Latin entry has the id l{n}"] for n in stale[::-1]]


test_country()
test_linked_country()
