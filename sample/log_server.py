#!/usr/bin/env python3
"""Serves a small transparency log for README.md's example, on the port that's its argument."""
import http.server
import json
import sys
import urllib.parse

PUBLICATIONS = [
    ("pad", "1.9.0", "sha256:a1"),
    ("pad", "2.0.0", "sha256:b2"),
    ("pad", "1.9.2", "sha256:c3"),  # This goes backwards, but it's a backport.
    ("pad", "2.0.0", "sha256:d4"),  # This swaps the contents of 2.0.0.
]

ENTRIES = [
    {"position": at, "kind": "publish", "package": package, "version": version, "digest": digest}
    for at, (package, version, digest) in enumerate(PUBLICATIONS)
]


class Handler(http.server.BaseHTTPRequestHandler):
    def do_GET(self):
        query = urllib.parse.parse_qs(urllib.parse.urlsplit(self.path).query)
        start, limit = int(query["start"][0]), int(query["limit"][0])
        self.send_response(200)
        self.end_headers()
        self.wfile.write(json.dumps({"entries": ENTRIES[start : start + limit]}).encode())

    def log_message(self, *_):
        pass


http.server.HTTPServer(("127.0.0.1", int(sys.argv[1])), Handler).serve_forever()
