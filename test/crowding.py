#!/usr/bin/env python3
"""Strangers upload trials of each costly shape until they're refused, and the walks go on."""
import itertools
import json

from server import Server


def trial(rows, names=("h",)):
    traits = [{"name": name, "min": 0, "max": 9} for name in names]
    return json.dumps({"name": "Field", "traits": traits, "rows": rows}).encode()


def bare(count):
    return [{"code": str(at)} for at in range(count)]


def measured(names):
    return trial([[{**plot, "earlier": dict.fromkeys(names, 1)} for plot in bare(5000)]], names)


def long(label):
    return str(label).rjust(80, "x")


SHAPES = {
    "bare plots": trial([bare(5000)]),
    "a row for each plot": trial([[plot] for plot in bare(5000)]),
    "long labels": trial([[dict.fromkeys(("code", "stake", "variety"), long(at)) for at in range(5000)]]),
    "one measurement": measured(["h"]),
    "many measurements": measured("abcdefghijkl"),
    "long trait names": measured([long(at) for at in range(12)]),
}


def upload_until_refused(server, token, body):
    """Returns how many were taken. The refusal has to be the service's own, and not a 507."""
    for taken in itertools.count():
        status, reply = server.request("/trials", token, body)
        if status != 201:
            assert status == 409, (status, reply)
            return taken


def crowd(shape, body):
    settings = {"DATA": shape, "STET_MEMORY": "512M"}
    server = Server(**settings)
    try:
        ann, sam, *strangers = (server.join(name) for name in ("ann", "sam", "bo", "cy", "di", "ed"))
        ordinary = trial([bare(500)])
        walks = f"/trials/{server.call('/trials', ann, ordinary)['id']}/walks"
        assignment = f"/assignments/{server.call(walks, ann, {'scorer': 'sam'})['id']}"

        # One account has room for several of the largest trials, and can't take another's room.
        assert upload_until_refused(server, strangers[0], body) >= 3, shape
        server.call("/trials", ann, body)

        # More accounts can't stop a walk, or keep the server from starting.
        for stranger in strangers[1:]:
            upload_until_refused(server, stranger, body)
        server.call(f"{assignment}/scans", sam, {"step": 1, "stake": "0"})
        server.kill()
        server = Server(**settings)
        server.call(f"{assignment}/ratings", sam, {"step": 2, "values": {"h": 1}})
        assert upload_until_refused(server, strangers[0], body) == 0, "the restart made room"
    finally:
        server.kill()


for shape, body in SHAPES.items():
    crowd(shape, body)
