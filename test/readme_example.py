#!/usr/bin/env python3
"""Runs README.md's example against the built server, and expects the output that it shows."""
import pathlib
import re
import subprocess

from server import Server

PROJECT = pathlib.Path(__file__).resolve().parent.parent


def blocks(language):
    readme = (PROJECT / "README.md").read_text()
    return "".join(re.findall(rf"^```{language}\n(.*?)^```$", readme, re.MULTILINE | re.DOTALL))


server = Server()
try:
    printed = subprocess.check_output(["bash", "-e", "-c", blocks("sh")], cwd=PROJECT, text=True)

    # Some versions of jq keep a number's decimal places.
    assert '"complete"' in printed and printed.replace(".00", "") == blocks("text"), printed
finally:
    server.kill()
