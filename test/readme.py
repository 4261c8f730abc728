#!/usr/bin/env python3
"""Runs README.md's examples on the built server, and expects just what the page shows."""
import os
import re
import socket
import subprocess
import sys
from contextlib import contextmanager
from pathlib import Path

PORT = os.environ["PORT"]
PAGE = (Path(__file__).parent.parent / "README.md").read_text(encoding="utf-8")


def blocks(language):
    fenced = re.findall(r"^```(\w*)\n(.*?)^```$", PAGE, re.MULTILINE | re.DOTALL)
    return [text for tag, text in fenced if tag == language]


@contextmanager
def new_server(folder):
    [(tokens, options)] = re.findall(r"TOKENS=(\S+) tmp/main (.*)", PAGE)
    command = [os.environ["PROGRAM"], *options.replace("7000", PORT).split(), "--data", folder]
    process = subprocess.Popen(command, env={**os.environ, "TOKENS": tokens}, stdout=subprocess.PIPE)
    try:
        assert process.stdout.readline().startswith(b"listening")
        yield
    finally:
        process.kill()
        process.wait()


with new_server("first"):
    [script], [output] = blocks("python"), blocks("text")
    command = [sys.executable, "-c", script.replace("7000", PORT)]
    assert subprocess.check_output(command, text=True, timeout=60) == output

with new_server("second"):
    # The part and the redline are selected just before the meeting's own selection.
    meeting, part, redline = blocks("")
    selection = meeting.index('> {"type":"select"')
    lines = meeting[:selection] + part + redline + meeting[selection:]

    server = socket.create_connection(("127.0.0.1", int(PORT)), timeout=60).makefile("rw")
    for line in filter(None, lines.splitlines()):
        if line.startswith("> "):
            print(line[2:], file=server, flush=True)
        else:
            assert (received := server.readline()) == line[2:] + "\n", (line, received)
