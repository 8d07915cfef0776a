#!/usr/bin/env python3
# Runs the built program against servers that send no length, and end a page by closing.
import gzip
import http.server
import json
import sys
import threading

sys.dont_write_bytecode = True
from harness import run_program


def serve(respond):
    """Has `respond` answer each request, until the script ends."""

    class Handler(http.server.BaseHTTPRequestHandler):
        do_GET = respond

        def log_message(self, *_):
            pass

    server = http.server.ThreadingHTTPServer(("127.0.0.1", 0), Handler)
    threading.Thread(target=server.serve_forever, daemon=True).start()
    return server


def test_compressed_pages():
    """A page may come in gzip, from a server that has to be asked for JSON."""

    def respond(request):
        name = "Baikonur" if request.path.startswith("/latin") else "Байқоңыр"
        page = {"places": [{"id": "1", "name": name, "kind": "street"}]}
        request.send_response(200 if request.headers["Accept"] == "application/json" else 406)
        request.send_header("Content-Encoding", "gzip")
        request.end_headers()
        request.wfile.write(gzip.compress(json.dumps(page).encode()))

    run = run_program(serve(respond).server_port)
    assert run.returncode == 0, (run.returncode, run.stderr)


def test_cut_off_pages():
    """The Latin top listing is cut to `size` bytes, the first `cuts` times."""

    def respond(request):
        is_latin, is_top = request.path.startswith("/latin"), "parent" not in request.path
        # The example's rules have an exception for the second, which would otherwise be unused.
        names = ["Abai", "Baikonur"] if is_latin else ["Абай", "Байқоңыр"]
        places = [{"id": name, "name": name, "kind": "village"} for name in names if is_top]
        body = json.dumps({"places": places}).encode()
        if is_latin and is_top:
            server.calls += 1
            if server.calls <= cuts:
                body = body[:size]

        request.send_response(200)
        request.send_header("Connection", "close")
        request.end_headers()
        request.wfile.write(body)

    server = serve(respond)
    for size in [20, 0]:
        for cuts in [1, 3, 4]:
            server.calls = 0
            run = run_program(server.server_port)
            if cuts < 4:
                assert (run.returncode, server.calls) == (0, cuts + 1), (size, cuts, run.stderr)
                assert json.loads(run.stdout)["counts"]["correct"] == 2
            else:
                assert (run.returncode, server.calls, run.stdout) == (3, 4, b""), (size, run.stderr)


test_compressed_pages()
test_cut_off_pages()
