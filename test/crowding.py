#!/usr/bin/env python3
"""A stranger uploads trials until they're refused, and everyone else can still work."""
import http.client
import json
import os
import subprocess


class Server:
    def __init__(self, data):
        self.process = subprocess.Popen(
            [os.environ["PROGRAM"]],
            env={**os.environ, "DATA": data, "STET_MEMORY": "512M"},
            stdout=subprocess.PIPE,
            stderr=open("server.log", "a"),
        )
        assert self.process.stdout.readline(), "the server didn't start"
        self.connection = http.client.HTTPConnection("127.0.0.1", int(os.environ["PORT"]))

    def post(self, path, token, body):
        headers = {"content-type": "application/json"}
        if token:
            headers["authorization"] = f"Bearer {token}"
        sent = body if isinstance(body, bytes) else json.dumps(body).encode()
        self.connection.request("POST", path, sent, headers)
        response = self.connection.getresponse()
        return response.status, json.loads(response.read())

    def save(self, path, token, body):
        status, reply = self.post(path, token, body)
        assert status < 300, (path, status, reply)
        return reply

    def join(self, name):
        return self.save("/join", None, {"name": name, "password": "a long password"})["token"]

    def kill(self):
        self.process.kill()
        self.process.wait()


def trial(rows):
    traits = [{"name": "h", "min": 0, "max": 9}]
    return json.dumps({"name": "Field", "traits": traits, "rows": rows}).encode()


def plots(count):
    return [{"code": str(at), "earlier": {"h": 1}} for at in range(count)]


def crowd(data, body):
    server = Server(data)
    try:
        ann, sam, stranger = (server.join(name) for name in ("ann", "sam", "stranger"))
        ordinary = trial([plots(500)])
        walks = f"/trials/{server.save('/trials', ann, ordinary)['id']}/walks"
        assignment = f"/assignments/{server.save(walks, ann, {'scorer': 'sam'})['id']}"

        while (refusal := server.post("/trials", stranger, body))[0] == 201:
            pass

        server.save(f"{assignment}/scans", sam, {"step": 1, "stake": "0"})
        server.save("/trials", ann, ordinary)
        assert refusal[0] == 409, refusal

        server.kill()
        server = Server(data)
        server.save(f"{assignment}/ratings", sam, {"step": 2, "values": {"h": 1}})
    finally:
        server.kill()


crowd("data", trial([plots(5000)]))
