"""What the scripts beside this file share. Each server takes any port that's free."""
import json
import os
import pathlib
import subprocess
import sys
import tempfile

EXAMPLE = pathlib.Path(__file__).resolve().parent.parent / "example"
sys.path.insert(0, str(EXAMPLE))
import serve


def serve_registers(cyrillic, latin):
    """Serves these rows until the script ends, and returns the port."""
    return serve.start(0, cyrillic, latin)


def serve_example():
    return serve_registers(serve.CYRILLIC, serve.LATIN)


def run_program(port, *options, links=()):
    """Runs it with the example's rules. Any `links` are approved, in place of the example's."""
    if not links:
        return run_with_rules(port, EXAMPLE / "rules.json", options)

    rules = json.loads((EXAMPLE / "rules.json").read_bytes())
    rules["links"] = [{"cyrillic_id": c, "latin_id": l, "approved": True} for c, l in links]
    with tempfile.NamedTemporaryFile("w") as file:
        json.dump(rules, file)
        file.flush()
        return run_with_rules(port, file.name, options)


def run_with_rules(port, rules, options):
    url = f"http://127.0.0.1:{port}"
    return subprocess.run(
        [os.environ["PROGRAM"], rules, "--json", "--all", *options],
        env={**os.environ, "CYRILLIC_URL": f"{url}/cyrillic", "LATIN_URL": f"{url}/latin"},
        capture_output=True,
        timeout=120,
    )


def expect_counts(run, **expected):
    """Checks how many findings of each kind a run with problems has, and returns them."""
    assert run.returncode == 1, (run.returncode, run.stderr)
    report = json.loads(run.stdout)
    counts = {kind: count for kind, count in report["counts"].items() if count}
    assert counts == expected, counts
    return report["findings"]


def only_baikonur():
    """The example's rules have an exception for this city, which would otherwise be unused."""
    return [("c1", None, "city", "Байқоңыр")], [("l1", None, "city", "Baikonur")]


def country():
    """20 regions, 200 districts, 7,000 villages and 210,000 streets, with the same names all over."""
    cyrillic, latin = only_baikonur()

    def add(parent, kind, cyrillic_name, latin_name):
        number = len(cyrillic) + 1
        cyrillic.append((f"c{number}", parent and f"c{parent}", kind, cyrillic_name))
        if latin_name:
            latin.append((f"l{number}", parent and f"l{parent}", kind, latin_name))
        return number

    for r in range(20):
        region = add(None, "region", f"Ұлытау {r}", f"Ūlytau {r}")
        for d in range(10):
            district = add(region, "district", f"Іле {d}", f"Ile {d}")
            for v in range(35):
                village = add(district, "village", f"Жаңаөзен {v}", f"Jañaözen {v}")
                add(village, "street", "Әуезов", "Áýezov")
                add(village, "street", "Достық", None)
                for s in range(28):
                    add(village, "street", f"Иманов {s}", f"İmanov {s}")

    return cyrillic, latin
