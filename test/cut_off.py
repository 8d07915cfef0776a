#!/usr/bin/env python3
# Runs the built program against a server that sends no length, and closes in the middle of a page.
import http.server
import json
import sys
import threading

sys.dont_write_bytecode = True
from run import PORT, run_program


class Handler(http.server.BaseHTTPRequestHandler):
    def do_GET(self):
        is_latin, is_top = self.path.startswith("/latin"), "parent" not in self.path
        # The example's rules have an exception for the second, which would otherwise be unused.
        names = ["Abai", "Baikonur"] if is_latin else ["Абай", "Байқоңыр"]
        places = [{"id": name, "name": name, "kind": "village"} for name in names if is_top]
        body = json.dumps({"places": places}).encode()
        if is_latin and is_top:
            self.server.calls += 1
            if self.server.calls <= self.server.cuts:
                body = body[: self.server.size]

        self.send_response(200)
        self.send_header("Connection", "close")
        self.end_headers()
        self.wfile.write(body)

    def log_message(self, *_):
        pass


server = http.server.ThreadingHTTPServer(("127.0.0.1", PORT), Handler)
threading.Thread(target=server.serve_forever, daemon=True).start()
for size in [20, 0]:
    for cuts in [1, 3, 4]:
        server.size, server.cuts, server.calls = size, cuts, 0
        run = run_program(PORT)
        if cuts < 4:
            assert (run.returncode, server.calls) == (0, cuts + 1), (size, cuts, run.stderr)
            assert json.loads(run.stdout)["counts"]["correct"] == 2
        else:
            assert (run.returncode, server.calls, run.stdout) == (3, 4, b""), (size, run.stderr)
