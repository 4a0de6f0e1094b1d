#!/usr/bin/env python3
"""Gives the built server its join code through a real environment, and sends it odd headers."""
import http.client
import json
import os
import subprocess

CODE = "north-field-2027-spring"
PROGRAM = [os.environ["PROGRAM"]]


def join(codes):
    body = json.dumps({"name": "eve", "password": "a long password"}).encode()
    connection = http.client.HTTPConnection("127.0.0.1", int(os.environ["PORT"]))
    connection.putrequest("POST", "/join")
    connection.putheader("Content-Type", "application/json")
    connection.putheader("Content-Length", len(body))
    for code in codes:
        connection.putheader("Join-Code", code)
    connection.endheaders(body)
    response = connection.getresponse()
    reply = response.read().decode()
    assert CODE not in reply + str(response.headers)
    return response.status, json.loads(reply).get("error")


for short in ("", "short"):
    ended = subprocess.run(
        PROGRAM, env={**os.environ, "JOIN_CODE": short}, capture_output=True, text=True, timeout=20
    )
    assert ended.returncode == 2 and "at least 16 characters" in ended.stderr, ended
    assert not os.path.exists("data"), "it opened its data first"

server = subprocess.Popen(
    PROGRAM,
    env={**os.environ, "JOIN_CODE": CODE},
    stdout=subprocess.PIPE,
    stderr=open("server.log", "w"),
    text=True,
)
try:
    greeting = server.stdout.readline()
    assert greeting, "the server didn't start"
    for codes in ([], [CODE, "guess"], ["guess", CODE], [CODE.encode() + b"\xff"], [CODE * 1000]):
        assert join(codes) == (403, "wrong_join_code"), codes
    assert join([CODE]) == (200, None)

    server.terminate()
    assert server.wait(20) == 0, "the server didn't stop cleanly"
    assert CODE not in greeting + server.stdout.read() + open("server.log").read()
finally:
    server.kill()
    server.wait()
