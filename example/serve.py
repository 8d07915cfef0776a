"""Serves two small registers to try the program on: python3 example/serve.py PORT"""
import http.server
import json
import sys
import threading
import time
import urllib.parse

PAGE_SIZE = 500

# Each row is an id, the parent's id, a kind and a name.
CYRILLIC = [
    ("43", None, "region", "Қызылорда"),
    ("4319", "43", "city", "Байқоңыр"),
    ("4352", "43", "village", "Шиелі"),
    ("4352-1", "4352", "street", "Шах"),
    ("4352-2", "4352", "street", "Шаһ"),
    ("4348", "43", "village", "Тереңөзек"),
    ("75", None, "city", "Алматы"),
    ("75-1", "75", "street", "Абай"),
]
LATIN = [
    ("a", None, "region", "Qyzylorda"),
    ("b", "a", "city", "Baikonur"),
    ("c", "a", "village", "Shıeli"),
    ("d", "c", "street", "Şah"),
    ("e", None, "city", "\u0410lmaty"),
    ("f", "e", "street", "Abai"),
]


def start(port, cyrillic, latin):
    """Serves the registers at /cyrillic and /latin, until the process ends. Returns the port."""
    children = {}
    for register, rows in [("cyrillic", cyrillic), ("latin", latin)]:
        for place_id, parent, kind, name in rows:
            place = {"id": place_id, "name": name, "kind": kind}
            children.setdefault((f"/{register}/places", parent), []).append(place)

    class Handler(http.server.BaseHTTPRequestHandler):
        protocol_version = "HTTP/1.1"
        disable_nagle_algorithm = True

        def do_GET(self):
            url = urllib.parse.urlsplit(self.path)
            if (url.path, None) not in children:
                return self.send_error(404)

            query = dict(urllib.parse.parse_qsl(url.query))
            places = children.get((url.path, query.get("parent")), [])
            first = int(query.get("page", 0))
            end = first + PAGE_SIZE
            page = {"places": places[first:end], "next": str(end) if end < len(places) else None}
            body = json.dumps(page).encode()
            self.send_response(200)
            self.send_header("Content-Type", "application/json")
            self.send_header("Content-Length", str(len(body)))
            self.end_headers()
            self.wfile.write(body)

        def log_message(self, *_):
            pass

    class Server(http.server.ThreadingHTTPServer):
        request_queue_size = 64

    server = Server(("127.0.0.1", port), Handler)
    threading.Thread(target=server.serve_forever, daemon=True).start()
    return server.server_port


if __name__ == "__main__":
    start(int(sys.argv[1]), CYRILLIC, LATIN)
    print("Serving for five minutes.")
    time.sleep(300)
