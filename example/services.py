# python3 example/services.py PORT
#
# Plays both services for README.md's example, and prints what it would send to each contact. No
# hiker ever writes, and no contact ever acknowledges.
import http.server
import json
import sys
import time

first_sent = {}  # when each alert or notice went out, by its path


class Services(http.server.BaseHTTPRequestHandler):
    def do_GET(self):
        self.reply({"messages": []} if self.path.startswith("/messages") else {"acknowledgment": None})

    def do_PUT(self):
        body = json.loads(self.rfile.read(int(self.headers["content-length"])))
        if self.path not in first_sent:
            first_sent[self.path] = time.monotonic()
            print(f"To {body['to']['name']}: {body['text']}", flush=True)
        self.reply({"age_seconds": time.monotonic() - first_sent[self.path]})

    def reply(self, value):
        body = json.dumps(value).encode()
        self.send_response(200)
        self.send_header("content-length", len(body))
        self.end_headers()
        self.wfile.write(body)

    def log_message(self, *_):
        pass


http.server.HTTPServer(("127.0.0.1", int(sys.argv[1])), Services).serve_forever()
