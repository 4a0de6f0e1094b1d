"""The built server, as the scripts in this folder start it and call it."""
import http.client
import json
import os
import subprocess
import time

# By route, the most seconds that a reply has taken, whichever server sent it.
slowest = {}


class Server:
    def __init__(self, **settings):
        self.process = subprocess.Popen(
            [os.environ["PROGRAM"]],
            env={**os.environ, **settings},
            stdout=subprocess.PIPE,
            stderr=open("server.log", "a"),
        )
        assert self.process.stdout.readline(), "the server didn't start"
        self.connection = http.client.HTTPConnection("127.0.0.1", int(os.environ["PORT"]))

    def request(self, path, token=None, body=None):
        """Returns the status and the JSON. It's a POST if there's a body, which may be bytes."""
        headers = {"content-type": "application/json"}
        if token:
            headers["authorization"] = f"Bearer {token}"
        method = "GET" if body is None else "POST"
        sent = json.dumps(body).encode() if isinstance(body, dict) else body

        began = time.monotonic()
        self.connection.request(method, path, sent, headers)
        response = self.connection.getresponse()
        reply = response.read()
        route = f"{method} {path.split('/')[-1][:12]}"
        slowest[route] = max(slowest.get(route, 0), time.monotonic() - began)
        return response.status, json.loads(reply) if reply else None

    def call(self, path, token=None, body=None):
        """Returns the JSON of a request that has to succeed."""
        status, reply = self.request(path, token, body)
        assert status < 300, (path, status, reply)
        return reply

    def join(self, name):
        return self.call("/join", body={"name": name, "password": "a long password"})["token"]

    def kill(self):
        self.process.kill()
        self.process.wait()
