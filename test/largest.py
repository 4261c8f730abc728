#!/usr/bin/env python3
"""Holds about the largest meeting that the limits allow on the built server, and times each part."""
import json
import os
import socket
import subprocess
import time
from concurrent.futures import ThreadPoolExecutor
from contextlib import contextmanager

PORT = int(os.environ["PORT"])
SCREENS = int(os.environ.get("SCREENS", "20"))
AUTHORS = ["ann", "bob", "dan"]
SENTENCE = "A peer may " + " ".join(["retry"] * 45)
PARTS, CLAUSES_PER_PART = 3, 2300
PROPOSALS = 300


def token(name):
    return f"{name}-0123456789abcdef"


@contextmanager
def server(*options):
    env = {**os.environ, "TOKENS": ",".join(f"{name}:{token(name)}" for name in AUTHORS + ["cat"])}
    command = [os.environ["PROGRAM"], "--listen", f"127.0.0.1:{PORT}", "--chair", "cat"]
    process = subprocess.Popen([*command, *options], env=env, stdout=subprocess.PIPE)
    try:
        assert process.stdout.readline().startswith(b"listening")
        yield process
    finally:
        process.kill()
        process.wait()


@contextmanager
def timed(what):
    start = time.monotonic()
    yield
    print(f"{time.monotonic() - start:6.2f} s  {what}", flush=True)


class Client:
    """Keeps the latest message of each type, as a screen would."""

    def __init__(self, name):
        self.socket = socket.create_connection(("127.0.0.1", PORT), timeout=120)
        self.lines = self.socket.makefile("rb")
        self.latest = {}
        self.ask("hello", "welcome", token=token(name))
        self.wait_for("proposals")

    def read(self):
        message = json.loads(self.lines.readline())
        self.latest[message["type"]] = message
        return message

    def wait_for(self, kind):
        while (message := self.read())["type"] != kind:
            assert message["type"] != "error", message
        return message

    def ask(self, kind, reply="ok", **fields):
        self.socket.sendall(json.dumps({"type": kind, **fields}).encode() + b"\n")
        return self.wait_for(reply)

    def change(self, kind, reply, changes, **fields):
        seen = self.latest["draft"]["fingerprint"]
        return self.ask(kind, reply, seen=seen, changes=changes, **fields)

    def preview(self, proposals, **fields):
        self.ask("select", proposals=proposals, **fields)
        return self.wait_for("preview")

    def redline(self, proposals):
        self.ask("select", proposals=proposals, redline=True)
        return self.wait_for("redline")


def insert(after, *clauses):
    return {"type": "insert", "after": after, "clauses": clauses}


def load_draft(chair, parts=PARTS):
    clauses = [{"text": f"{SENTENCE} [[part]]."}] * CLAUSES_PER_PART
    changes = [insert("0", {"text": "Part", "label": "part", "clauses": clauses})]
    for _ in range(parts):
        chair.change("edit_draft", "ok", changes)
        chair.wait_for("draft")
    if parts == PARTS:
        assert chair.change("edit_draft", "error", changes)["code"] == "too_large"


def send_oversized_requests():
    ann = Client("ann")
    marks = [insert("0", {"text": "[" * 1_000_000})]
    assert ann.change("propose", "error", marks, title="T")["code"] == "too_large"

    nested = '{"text":"","clauses":[' * 40_000 + "]}" * 40_000
    request = json.dumps({"type": "edit_draft", "seen": "", "changes": [insert("0", None)]})
    ann.socket.sendall(request.replace("null", nested).encode() + b"\n")
    assert ann.wait_for("error")["code"] == "bad_request"

    ann.socket.sendall(b"x" * ((1 << 20) + 1) + b"\n")
    assert ann.wait_for("error")["message"] == "the line is too long"


def send_longest_wordings():
    """Each is about as long as a request or a member's quota allows."""
    ann = Client("ann")

    def propose(**change):
        reword = {"type": "reword", "clause": "1.1", **change}
        return ann.change("propose", "proposed", [reword], title="T")["proposal"]

    def added_by(proposal):
        [clause] = ann.redline([proposal])["clauses"]
        ann.ask("select", proposals=[])
        return "".join(run["text"] for run in clause["runs"] if run["type"] == "added")

    for text in ["1." * 500_000 + "1", "[[1]]" * 40_000]:
        with timed(f"propose and redline {len(text):,} bytes of plain {text[:5]}"):
            proposal = propose(strike="may", text=text, plain=True)
            assert added_by(proposal) == text
        ann.ask("withdraw", proposal=proposal)

    numbers = [it["number"] for it in ann.latest["draft"]["clauses"]]
    with timed("name every clause, and show their numbers"):
        proposal = propose(text="".join(f"[[{it}]]" for it in reversed(numbers)) * 10)
        shown = ann.ask("show", "proposal", proposal=proposal)["numbers"]
    assert shown == [{"was": it, "number": it} for it in numbers]


def fill_agenda():
    """Proposal 1 renumbers everything, 2 collides with it, and the rest are compatible."""

    def shall(number):
        return {"type": "reword", "clause": number, "strike": "may", "text": "shall"}

    bundles = [[insert("0", {"text": text})] for text in ["Foreword", "Preface"]]
    bundles.append([shall(f"3.{i}") for i in range(1, 501)])
    bundles += [[shall(f"1.{i}"), shall(f"2.{i}")] for i in range(1, PROPOSALS - 2)]
    for i, name in enumerate(AUTHORS):
        author = Client(name)
        for changes in bundles[100 * i : 100 * (i + 1)]:
            author.change("propose", "proposed", changes, title="T" * 300)
        assert author.change("propose", "error", bundles[0], title="T")["code"] == "too_large"


def compare_with_preview(client):
    """The selection rewords over a thousand clauses, and renumbers all the others."""
    selection = [1, *range(3, PROPOSALS + 1)]
    with timed("show the largest selection as a preview"):
        preview = client.preview(selection)
    with timed("show it as a redline"):
        redline = client.redline(selection)

    assert redline["fingerprint"] == preview["fingerprint"]
    assert len(redline["clauses"]) == 1 + 500 + 2 * (PROPOSALS - 3)
    assert len(redline["clauses"]) + len(redline["renumbered"]) == len(preview["clauses"])
    texts = {it["id"]: it["text"] for it in preview["clauses"]}
    for it in redline["clauses"]:
        shown = [run["text"] for run in it["runs"] if run["type"] != "struck"]
        assert "".join(shown) == texts[it["id"]]


def compare_parts(client):
    """Proposal 1 renumbers the whole draft, and 3 only rewords subclauses of clause 3."""
    selection = [1, *range(3, PROPOSALS + 1)]
    whole = client.preview(selection)
    with timed("show a third of the largest selection"):
        part = client.preview(selection, within="3")
    with timed("show one clause of it"):
        last = client.preview(selection, within=f"3.{CLAUSES_PER_PART}")

    assert (part["within"], part["clauses"]) == ("4", whole["clauses"][-1 - CLAUSES_PER_PART :])
    assert last["clauses"] == whole["clauses"][-1:]
    assert part["fingerprint"] != whole["fingerprint"]
    assert client.preview([3], within="3")["fingerprint"] == client.preview([3])["fingerprint"]

    refusal = client.ask("select", "error", proposals=[3], within="3." * 500_000)
    assert refusal["code"] == "unknown_clause"


with server(), ThreadPoolExecutor(SCREENS) as pool:
    with timed("load the largest draft"):
        load_draft(Client("cat"))
    with timed("refuse oversized requests"):
        send_oversized_requests()
    with timed(f"make {PROPOSALS} proposals"):
        fill_agenda()

    chair = Client("cat")
    assert len(chair.ask("show", "proposal", proposal=3)["changes"]) == 500
    compare_with_preview(chair)
    compare_parts(chair)
    selections = [list(range(3, PROPOSALS + 1 - i)) for i in range(SCREENS)]
    with timed(f"open {SCREENS} screens, each with its own preview"):
        screens = list(pool.map(Client, ["bob"] * SCREENS))
        list(pool.map(Client.preview, screens, selections))

    # This screen stops reading, which mustn't hold up the others.
    stalled = Client("dan")
    stalled.ask("select", proposals=selections[0])

    shown = chair.preview([1])
    with timed("accept a proposal"):
        chair.ask("accept", proposal=1, seen=shown["fingerprint"])
    with timed("update every screen"):
        previews = list(pool.map(lambda screen: screen.wait_for("preview"), screens))

    for screen, preview in zip(screens, previews):
        assert screen.latest["draft"]["clauses"] == shown["clauses"]
        assert [it["proposal"] for it in screen.latest["proposals"]["need_rework"]] == [2]
        assert preview["clauses"][2]["text"] == SENTENCE.replace("may", "shall") + " [[2]]."

with timed("restart after a kill"), server() as process:
    client = Client("ann")
    assert client.latest["draft"]["clauses"] == shown["clauses"]
    assert client.preview(selections[0]) == previews[0]
    process.terminate()
    assert process.wait(30) == 0

with server("--data", "wordings"):
    load_draft(Client("cat"), PARTS - 1)  # This leaves room for a preview of each wording.
    send_longest_wordings()
