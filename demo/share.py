"""A stand-in for the file share, on the loopback address, for the demo and the test scripts."""
import datetime
import http.server
import json
import os
import subprocess
import threading


class Share(http.server.ThreadingHTTPServer):
    """Calls `on_letter(branch, name, text)` for each letter, which may return the branch's people."""

    request_queue_size = 256

    def __init__(self, on_letter):
        super().__init__(("127.0.0.1", 0), Handler)
        self.on_letter = on_letter
        self.returns = {}
        self.letters = {}

    def run(self, program, clan_file, folder, seconds, *options):
        """Runs the command against this share, with a cutoff that many seconds away."""
        cutoff = datetime.datetime.now(datetime.timezone.utc) + datetime.timedelta(seconds=seconds)
        threading.Thread(target=self.serve_forever, daemon=True).start()
        try:
            subprocess.run(
                [program, clan_file, folder, "--cutoff", cutoff.isoformat(), *options],
                env={**os.environ, "SHARE_URL": f"http://127.0.0.1:{self.server_port}"},
                check=True,
                timeout=seconds + 120,
            )
        finally:
            self.shutdown()


class Handler(http.server.BaseHTTPRequestHandler):
    def do_GET(self):
        body = self.server.returns.get(self.path.split("/")[1])
        self.reply(404 if body is None else 200, body or b"")

    def do_PUT(self):
        _, branch, name = self.path.split("/")
        text = self.rfile.read(int(self.headers["Content-Length"])).decode()
        self.server.letters[branch, name] = text
        people = self.server.on_letter(branch, name, text)
        if people is not None:
            self.server.returns[branch] = json.dumps({"people": people}).encode()
        self.reply(201, b"")

    def reply(self, status, body):
        self.send_response(status)
        self.send_header("Content-Length", str(len(body)))
        self.end_headers()
        self.wfile.write(body)

    def log_message(self, *_):
        pass
