#!/usr/bin/env python3
# Runs the built program on crowds of siblings. Neither the time nor the report may grow with the
# square of their number.
import sys

sys.dont_write_bytecode = True
from harness import expect_counts, only_baikonur, run_program, serve_registers


def crowd(names_for):
    """Returns both registers' rows, with the streets that `names_for` gives each number."""
    registers = only_baikonur()
    for n in range(20000):
        for rows, names in zip(registers, names_for(n)):
            rows.extend((f"{n}-{at}", None, "street", name) for at, name in enumerate(names))

    return registers


def run_on(registers):
    return run_program(serve_registers(*registers))


def test_namesakes_and_leftovers():
    def names_for(n):
        return ["Шу", f"Ақтөбе {n}", f"Абай {n}"], ["Şu", f"AQTOBE {n}", f"Mir {n}"]

    run = run_on(crowd(names_for))
    expect_counts(run, ambiguous=1, near_miss=20000, missing=20000, extra=20000, correct=1)


def test_half_converted():
    """Even the namesakes are half-converted each in a way of its own."""
    letters = list(zip("Қарағанды Ақтөбе", "Qarağandy Aqtöbe"))

    def names_for(n):
        half = "".join(both[n >> at & 1] for at, both in enumerate(letters))
        return ["Қарағанды Ақтөбе Шу", f"Жаңаөзен {n}"], [f"{half} Шu", f"Jaңaөzen {n}"]

    expect_counts(run_on(crowd(names_for)), near_miss=20001, mixed_alphabets=40000, correct=1)


def test_copied_letters_and_stand_ins():
    def names_for(n):
        return ["Абай IV", f"Шу V {n}", f"Ақт\u0275бе {n}"], ["Abai IV", f"Şu V {n}", f"Aqtöbe {n}"]

    expect_counts(run_on(crowd(names_for)), near_miss=40001, mixed_alphabets=60000, correct=1)


def test_crossings_and_stress_accents():
    def names_for(n):
        return (
            ["Тұран", f"Тұран {n}", f"Туран {n}", f"Ми\u0300р {n}"],
            ["Týran", f"Turan {n}", f"Týran {n}", f"Mir {n}"],
        )

    cyrillic, latin = crowd(names_for)
    cyrillic.append(("c2", None, "street", "Туран"))
    latin.append(("l2", None, "street", "Turan"))
    run = run_on((cyrillic, latin))
    expect_counts(run, ambiguous=40002, collision=20001, near_miss=20000, correct=1)


test_namesakes_and_leftovers()
test_half_converted()
test_copied_letters_and_stand_ins()
test_crossings_and_stress_accents()
