"""Starts the built server and calls it, for the scripts in this folder."""
import contextlib
import http.client
import json
import os
import subprocess
import threading
import time

ADMIN = "the-admin-token-for-scripts"


class Server:
    def __init__(self, port):
        self.port = port
        self.local = threading.local()

    def call(self, token, method, path, body=None):
        """Returns the status and the JSON of the reply. Each thread keeps its own connection."""
        if time.monotonic() - getattr(self.local, "used_at", float("-inf")) > 2:
            self.local.connection = http.client.HTTPConnection("127.0.0.1", self.port, timeout=150)
        headers = {"authorization": f"Bearer {token}", "content-type": "application/json"}
        sent = None if body is None else json.dumps(body, separators=(",", ":")).encode()
        self.local.connection.request(method, path, sent, headers)
        reply = self.local.connection.getresponse()
        text = reply.read()
        self.local.used_at = time.monotonic()
        return reply.status, json.loads(text)

    def must(self, token, method, path, body=None):
        status, reply = self.call(token, method, path, body)
        assert status in (200, 201), (method, path, status, str(reply)[:500])
        return reply

    def add_maintainer(self, name):
        return self.must(ADMIN, "POST", "/accounts", {"name": name, "role": "maintainer"})["token"]

    def assign(self, package, maintainer):
        self.must(ADMIN, "PUT", f"/packages/{package}", {"maintainer": maintainer})

    def upload(self, token, package, version, **relations):
        self.must(token, "POST", f"/packages/{package}/versions", {"version": version, **relations})

    def promote(self, token, packages, version):
        items = [{"package": package, "version": version} for package in packages]
        return self.call(token, "POST", "/promotions", {"versions": items})

    def retire(self, token, package, version):
        return self.call(token, "POST", f"/packages/{package}/versions/{version}/retire")


@contextlib.contextmanager
def running(offset=0):
    """Runs a copy of the server on PORT + offset."""
    port = int(os.environ["PORT"]) + offset
    settings = {**os.environ, "PORT": str(port), "ADMIN_TOKEN": ADMIN}
    with open(f"server-{port}.log", "w") as log:
        process = subprocess.Popen([os.environ["PROGRAM"]], env=settings, stdout=log, stderr=log)
    try:
        server = Server(port)
        deadline = time.monotonic() + 60
        while True:
            try:
                server.must(ADMIN, "GET", "/packages")
                break
            except ConnectionError:
                assert process.poll() is None and time.monotonic() < deadline, "it didn't start"
                time.sleep(0.05)
        yield server
    finally:
        process.terminate()
        process.wait()
