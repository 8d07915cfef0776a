#!/usr/bin/env python3
# Runs the built program over real sockets: on the example, and on registers of a country's size.
import gzip
import http.server
import json
import os
import pathlib
import subprocess
import sys
import tempfile
import threading

EXAMPLE = pathlib.Path(__file__).resolve().parent.parent / "example"
sys.dont_write_bytecode = True
sys.path.insert(0, str(EXAMPLE))
import serve

PORT = int(os.environ["PORT"])


def run_program(port, rules=EXAMPLE / "rules.json", options=()):
    url = f"http://127.0.0.1:{port}"
    return subprocess.run(
        [os.environ["PROGRAM"], rules, "--json", "--all", *options],
        env={**os.environ, "CYRILLIC_URL": f"{url}/cyrillic", "LATIN_URL": f"{url}/latin"},
        capture_output=True,
        timeout=120,
    )


def run_with_links(port, links, options=()):
    rules = json.loads((EXAMPLE / "rules.json").read_bytes())
    rules["links"] = [{"cyrillic_id": c, "latin_id": l, "approved": True} for c, l in links]
    with tempfile.NamedTemporaryFile("w") as file:
        json.dump(rules, file)
        file.flush()
        return run_program(port, file.name, options)


def expect_counts(port, cyrillic, latin, links=(), **expected):
    serve.start(port, cyrillic, latin)
    run = run_with_links(port, links) if links else run_program(port)
    return findings_of(run, **expected)


def findings_of(run, **expected):
    assert run.returncode == 1, (run.returncode, run.stderr)
    report = json.loads(run.stdout)
    counts = {kind: count for kind, count in report["counts"].items() if count}
    assert counts == expected, counts
    return report["findings"]


def only_baikonur():
    """The example's rules have an exception for this city, which would otherwise be unused."""
    return [("c1", None, "city", "Байқоңыр")], [("l1", None, "city", "Baikonur")]


def test_example():
    expect_counts(
        PORT, serve.CYRILLIC, serve.LATIN,
        missing=1, near_miss=1, mixed_alphabets=1, collision=1, ambiguous=1, outdated=1, correct=2,
        not_compared=2,
    )


def test_example_link():
    """README.md shows this link at work."""
    expect_counts(
        PORT + 6, serve.CYRILLIC, serve.LATIN, [("75", "e")],
        missing=1, mismatch=1, mixed_alphabets=1, collision=1, ambiguous=1, outdated=1, correct=3,
    )


def country():
    """20 regions, 200 districts, 7,000 villages and 210,000 streets, with the same names all over."""
    cyrillic, latin = only_baikonur()

    def add(parent, kind, cyrillic_name, latin_name):
        number = len(cyrillic) + 1
        cyrillic.append((f"c{number}", parent and f"c{parent}", kind, cyrillic_name))
        if latin_name:
            latin.append((f"l{number}", parent and f"l{parent}", kind, latin_name))
        return number

    for r in range(20):
        region = add(None, "region", f"Ұлытау {r}", f"Ūlytau {r}")
        for d in range(10):
            district = add(region, "district", f"Іле {d}", f"Ile {d}")
            for v in range(35):
                village = add(district, "village", f"Жаңаөзен {v}", f"Jañaözen {v}")
                add(village, "street", "Әуезов", "Áýezov")
                add(village, "street", "Достық", None)
                for s in range(28):
                    add(village, "street", f"Иманов {s}", f"İmanov {s}")

    return cyrillic, latin


def test_country():
    cyrillic, latin = country()
    findings = expect_counts(
        PORT + 1, cyrillic, latin[::-1], missing=7000, outdated=7000, correct=7221 + 7000 * 28
    )
    for finding in findings:
        if finding["latin"]:
            assert finding["cyrillic"][0]["id"][1:] == finding["latin"][0]["id"][1:], finding


def test_linked_country():
    """Of 21,000 links, a third are right, a third lead to the next village and a third are stale."""
    cyrillic, latin = country()
    right, moved, stale = (
        [row[0][1:] for row in cyrillic if row[3] == name] for name in ["Әуезов", "Иманов 0", "Достық"]
    )
    numbers = zip(right + moved + stale[::-1], right + moved[1:] + moved[:1] + stale[::-1])
    findings = expect_counts(
        PORT + 7, cyrillic, latin, [(f"c{c}", f"l{l}") for c, l in numbers],
        missing=7000, moved=7000, outdated=7000, unused_link=7000, correct=7221 + 7000 * 28,
    )
    notes = [finding["notes"] for finding in findings if finding["kind"] == "unused_link"]
    assert notes == [[f"no Latin entry has the id l{n}"] for n in stale[::-1]]


def test_crowded_parent():
    """Neither the time nor the report may grow with the square of the number of siblings."""
    cyrillic, latin = only_baikonur()
    for n in range(20000):
        for at, name in enumerate(["Шу", f"Ақтөбе {n}", f"Абай {n}"]):
            cyrillic.append((f"{n}-{at}", None, "street", name))
        for at, name in enumerate(["Şu", f"AQTOBE {n}", f"Mir {n}"]):
            latin.append((f"{n}-{at}", None, "street", name))

    expect_counts(
        PORT + 2, cyrillic, latin, ambiguous=1, near_miss=20000, missing=20000, extra=20000,
        correct=1,
    )


def test_half_converted_crowd():
    """Nor may they when the names are half-converted, even namesakes each in a way of its own."""
    cyrillic, latin = only_baikonur()
    letters = list(zip("Қарағанды Ақтөбе", "Qarağandy Aqtöbe"))
    for n in range(20000):
        half = "".join(both[n >> at & 1] for at, both in enumerate(letters))
        for at, name in enumerate(["Қарағанды Ақтөбе Шу", f"Жаңаөзен {n}"]):
            cyrillic.append((f"{n}-{at}", None, "street", name))
        for at, name in enumerate([f"{half} Шu", f"Jaңaөzen {n}"]):
            latin.append((f"{n}-{at}", None, "street", name))

    expect_counts(PORT + 3, cyrillic, latin, near_miss=20001, mixed_alphabets=40000, correct=1)


def test_copied_crowd():
    """Nor when their Latin letters were copied, or stand in for Kazakh ones."""
    cyrillic, latin = only_baikonur()
    for n in range(20000):
        for at, name in enumerate(["Абай IV", f"Шу V {n}", f"Ақт\u0275бе {n}"]):
            cyrillic.append((f"{n}-{at}", None, "street", name))
        for at, name in enumerate(["Abai IV", f"Şu V {n}", f"Aqtöbe {n}"]):
            latin.append((f"{n}-{at}", None, "street", name))

    expect_counts(PORT + 4, cyrillic, latin, near_miss=40001, mixed_alphabets=60000, correct=1)


def test_crossed_crowd():
    """Nor when their spellings cross, or they have stress accents."""
    cyrillic, latin = only_baikonur()
    for n in range(20000):
        for at, name in enumerate(["Тұран", f"Тұран {n}", f"Туран {n}", f"Ми\u0300р {n}"]):
            cyrillic.append((f"{n}-{at}", None, "street", name))
        for at, name in enumerate(["Týran", f"Turan {n}", f"Týran {n}", f"Mir {n}"]):
            latin.append((f"{n}-{at}", None, "street", name))
    cyrillic.append(("c2", None, "street", "Туран"))
    latin.append(("l2", None, "street", "Turan"))

    expect_counts(
        PORT + 8, cyrillic, latin, ambiguous=40002, collision=20001, near_miss=20000, correct=1
    )


def test_compressed_pages():
    """A page may come in gzip and with no length, from a server that has to be asked for JSON."""

    class Handler(http.server.BaseHTTPRequestHandler):
        def do_GET(self):
            name = "Baikonur" if self.path.startswith("/latin") else "Байқоңыр"
            page = {"places": [{"id": "1", "name": name, "kind": "street"}]}
            self.send_response(200 if self.headers["Accept"] == "application/json" else 406)
            self.send_header("Content-Encoding", "gzip")
            self.end_headers()
            self.wfile.write(gzip.compress(json.dumps(page).encode()))

        def log_message(self, *_):
            pass

    server = http.server.ThreadingHTTPServer(("127.0.0.1", PORT + 5), Handler)
    threading.Thread(target=server.serve_forever, daemon=True).start()
    run = run_program(PORT + 5)
    assert run.returncode == 0, (run.returncode, run.stderr)


if __name__ == "__main__":
    test_example()
    test_example_link()
    test_country()
    test_linked_country()
    test_crowded_parent()
    test_half_converted_crowd()
    test_copied_crowd()
    test_crossed_crowd()
    test_compressed_pages()
