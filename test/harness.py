"""Starts the built server and calls it, for the scripts in test/ and slow/."""
import contextlib
import http.client
import json
import math
import os
import subprocess
import threading
import time
from concurrent.futures import ThreadPoolExecutor

ADMIN = "the-admin-token-for-scripts"


def requiring(*names):
    return {"requires": [{"name": name} for name in names]}


def shared_base(library):
    """500 packages that each have the requirement `library`, and need the ten before them."""
    packages = {}
    for number in range(1, 501):
        earlier = [{"name": f"base-{other}"} for other in range(max(number - 10, 1), number)]
        packages[f"base-{number}"] = {"requires": [library] + earlier}
    return packages


def batch(versions):
    """The body of a promotion or a proposal. `versions` gives each package's version."""
    return {"versions": [{"package": name, "version": number} for name, number in versions.items()]}


def timed(what, action, limit=math.inf):
    """Prints how long `action` took, which has to be under `limit` seconds, and returns its result."""
    start = time.monotonic()
    result = action()
    seconds = time.monotonic() - start
    print(f"{what}: {seconds:.2f} s", flush=True)
    assert seconds < limit, what
    return result


class Server:
    def __init__(self, port):
        self.port = port
        self.local = threading.local()
        self.account_of = {ADMIN: "admin"}

    def call(self, token, method, path, body=None):
        """Returns the status and the JSON of the reply. Each thread keeps its own connection."""
        if time.monotonic() - getattr(self.local, "used_at", float("-inf")) > 2:
            self.local.connection = http.client.HTTPConnection("127.0.0.1", self.port, timeout=150)
        headers = {"authorization": f"Bearer {token}", "content-type": "application/json"}
        sent = None if body is None else json.dumps(body, separators=(",", ":")).encode()
        self.local.connection.request(method, path, sent, headers)
        reply = self.local.connection.getresponse()
        text = reply.read()
        self.local.used_at = time.monotonic()
        return reply.status, json.loads(text)

    def must(self, token, method, path, body=None):
        status, reply = self.call(token, method, path, body)
        assert status in (200, 201), (method, path, status, str(reply)[:500])
        return reply

    def must_within(self, seconds, expected, token, method, path, body=None):
        status, reply = timed(f"{method} {path}", lambda: self.call(token, method, path, body), seconds)
        assert status == expected, (method, path, status, str(reply)[:500])
        return reply

    def add_maintainer(self, name):
        token = self.must(ADMIN, "POST", "/accounts", {"name": name, "role": "maintainer"})["token"]
        self.account_of[token] = name
        return token

    def assign(self, package, maintainer):
        self.must(ADMIN, "PUT", f"/packages/{package}", {"maintainer": maintainer})

    def upload(self, token, package, version, **relations):
        self.must(token, "POST", f"/packages/{package}/versions", {"version": version, **relations})

    def add_all(self, token, releases, version, in_order=False):
        """Assigns packages to the token's account, uploads them, and returns their names.

        `releases` gives each one's relations. Several are sent at once, unless `in_order` is set.
        """

        def add(package):
            self.assign(package, self.account_of[token])
            self.upload(token, package, version, **releases[package])

        with ThreadPoolExecutor(1 if in_order else 4) as pool:
            list(pool.map(add, releases))
        return list(releases)

    def promote(self, token, packages, version):
        return self.call(token, "POST", "/promotions", batch(dict.fromkeys(packages, version)))

    def ship(self, token, releases, version, in_order=False):
        """Adds the releases, and promotes them in one batch."""
        return self.promote(token, self.add_all(token, releases, version, in_order), version)

    def propose(self, token, versions):
        """Opens a proposal, and returns its id."""
        return self.must(token, "POST", "/proposals", batch(versions))["id"]

    def approve(self, token, id):
        return self.must(token, "POST", f"/proposals/{id}/approval")

    def retire(self, token, package, version):
        return self.call(token, "POST", f"/packages/{package}/versions/{version}/retire")


@contextlib.contextmanager
def running(offset=0):
    """Runs a copy of the server on PORT + offset."""
    port = int(os.environ["PORT"]) + offset
    settings = {**os.environ, "PORT": str(port), "ADMIN_TOKEN": ADMIN}
    with open(f"server-{port}.log", "w") as log:
        process = subprocess.Popen([os.environ["PROGRAM"]], env=settings, stdout=log, stderr=log)
    try:
        server = Server(port)
        deadline = time.monotonic() + 60
        while True:
            try:
                server.must(ADMIN, "GET", "/packages")
                break
            except ConnectionError:
                assert process.poll() is None and time.monotonic() < deadline, "it didn't start"
                time.sleep(0.05)
        yield server
    finally:
        process.terminate()
        process.wait()
