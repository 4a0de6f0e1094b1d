#!/usr/bin/env python3
"""Walks the largest trial in the built server, with slips, a kill, handovers and second looks."""
import random

from server import Server, slowest

ROWS, COLUMNS, TRAITS = 50, 100, 12
PLOTS = ROWS * COLUMNS


# A plot's code and barcode end in its position along the route.
def label(kind, number):
    return f"{kind}-{number}".rjust(80, "x")


def stop_of(code):
    return int(code.rsplit("-", 1)[1])


rng = random.Random(1)
names = [label("trait", at) for at in range(TRAITS)]
truth = [[rng.randint(50, 150) for _ in names] for _ in range(PLOTS)]


def plot(stop):
    earlier = {name: round(value / 2 + rng.gauss(0, 5), 2) for name, value in zip(names, truth[stop])}
    labels = {kind: label(kind, stop) for kind in ("code", "stake", "variety")}
    return {**labels, "earlier": earlier}


def largest_trial():
    rows = [[plot(row * COLUMNS + along) for along in range(COLUMNS)] for row in range(ROWS)]
    for row in rows[1::2]:
        row.reverse()
    traits = [{"name": name, "min": 0, "max": 300} for name in names]
    return {"name": "Largest", "traits": traits, "rows": rows}


server = Server()
try:
    ann, sam, kim = (server.join(name) for name in ("ann", "sam", "kim"))
    trial = server.call("/trials", ann, largest_trial())["id"]
    walk = server.call(f"/trials/{trial}/walks", ann, {"scorer": "sam"})["id"]
    for _ in range(99):
        server.call(f"/trials/{trial}/walks", ann, {"scorer": "sam"})

    slips = {137: 1, 1250: -1, 2777: 2, 4911: 1}
    assignment, rated_by = f"/assignments/{walk}", []
    scorer, prompt, at, ahead = sam, server.call(assignment, sam), 0, 0
    while prompt["task"] != "done":
        if prompt["task"] != "scan":
            named = stop_of(prompt["plot"]["code"])
            ahead = 0 if prompt["task"] == "find" else ahead + slips.pop(named, 0)
            at = named + ahead
        if prompt["task"] == "rate":
            kind, answer = "ratings", {"values": dict(zip(names, truth[at]))}
            rated_by.append("sam" if scorer == sam else "kim")
        else:
            kind, answer = "scans", {"stake": label("stake", at)}
        prompt = server.call(f"{assignment}/{kind}", scorer, {"step": prompt["step"], **answer})

        if at > PLOTS // 2 and scorer == sam:
            server.kill()
            server = Server()
            assert server.call(assignment, sam) == prompt, "the walk lost its place"

            server.call(f"/walks/{walk}/hand-over", ann, {"scorer": "kim"})
            scorer, prompt = kim, server.call(assignment, kim)
            assert prompt["task"] == "find"

    table = server.call(f"/walks/{walk}/table", ann)
    assert table["status"] == "complete"
    assert [[cell["value"] for cell in line["cells"]] for line in table["plots"]] == truth
    events = server.call(f"/walks/{walk}/history", ann)["events"]
    assert sum(event.get("cause") == "suspected" for event in events) == 4
    assert [event["scorer"] for event in events if event["event"] == "rated"] == rated_by

    server.call(f"/walks/{walk}/hand-over", ann, {"scorer": "sam"})
    events = server.call(f"/walks/{walk}/history", ann)["events"]

    # Every plot is sent back in one request, and the first row has its second looks.
    codes = [label("code", stop) for stop in range(PLOTS)]
    server.call(f"/walks/{walk}/send-back", ann, {"plots": codes[::-1]})
    prompt = server.call(assignment, sam)
    for stop in range(COLUMNS):
        assert (prompt["task"], prompt["plot"]["code"]) == ("find", codes[stop])
        scan = {"step": prompt["step"], "stake": label("stake", stop)}
        prompt = server.call(f"{assignment}/scans", sam, scan)
        rating = {"step": prompt["step"], "values": dict.fromkeys(names, 300)}
        prompt = server.call(f"{assignment}/ratings", sam, rating)

    lines = server.call(f"/walks/{walk}/table", ann)["plots"]
    looks = [(line["second_look"], [cell["value"] for cell in line["cells"]]) for line in lines]
    assert looks[:COLUMNS] == [("replaced", [300] * TRAITS)] * COLUMNS
    assert looks[COLUMNS:] == [("awaited", values) for values in truth[COLUMNS:]]
    assert server.call(f"/walks/{walk}/history", ann)["events"][len(events)]["plots"] == codes

    assert len(server.call(f"/trials/{trial}", ann)["rows"]) == ROWS
    assert len(server.call("/assignments?limit=200", sam)["items"]) == 100

    print({route: f"{seconds * 1000:.0f} ms" for route, seconds in slowest.items()})
    server.process.terminate()
    assert server.process.wait(20) == 0, "the server didn't stop cleanly"
finally:
    server.kill()
