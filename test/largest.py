#!/usr/bin/env python3
"""Takes the largest score from creation to release on the built server, and kills it on the way."""
import http.client
import json
import os
import subprocess
import time

BARS, STAVES, PARTS, CORRECTIONS = 10_000, 200, 200, 200
CLEF = "\U0001d11e"  # four bytes, and twelve as JSON escapes it
PASSWORD = "a long password"
slowest = {}


def start():
    env = dict(os.environ, ADMIN_NAME="ada", ADMIN_PASSWORD=PASSWORD)
    server = subprocess.Popen([os.environ["PROGRAM"]], env=env, stdout=subprocess.PIPE)
    assert server.stdout.readline(), "the server didn't start"
    return server


def call(token, method, path, body=None):
    connection = http.client.HTTPConnection("127.0.0.1", int(os.environ["PORT"]), timeout=60)
    headers = {"content-type": "application/json"}
    if token:
        headers["authorization"] = f"Bearer {token}"
    began = time.monotonic()
    connection.request(method, path, body and json.dumps(body), headers)
    response = connection.getresponse()
    text = response.read()
    route = method + " " + "/".join(word for word in path.split("?")[0].split("/") if word.isalpha())
    slowest[route] = max(slowest.get(route, 0), time.monotonic() - began)
    connection.close()
    assert response.status < 300, (method, path, response.status, text)
    return json.loads(text or "null")


def read_all(token, path):
    items, cursor = [], ""
    while cursor is not None:
        page = call(token, "GET", f"{path}?limit=200&from={cursor}")
        items, cursor = items + page["items"], page["next"]
    return items


def log_in(name):
    return call(None, "POST", "/login", {"name": name, "password": PASSWORD})["token"]


def hire(admin, name, role):
    code = call(admin, "POST", "/people", {"name": name, "role": role})["code"]
    call(None, "POST", "/join", {"code": code, "password": PASSWORD})
    return log_in(name)


server = start()
try:
    editor = log_in("ada")
    proofreader, engraver = hire(editor, "pia", "proofreader"), hire(editor, "eno", "engraver")
    name = CLEF * 200
    score = "/scores/" + call(editor, "POST", "/scores", {
        "title": name,
        "bars": BARS - 1,
        "staves": [name] * STAVES,
        "parts": [{"name": name, "staves": list(range(1, STAVES + 1))}] * PARTS,
    })["id"]
    revision = 1

    def change(token, path, **body):
        global revision
        reply = call(token, "POST", f"{score}/{path}", dict(body, revision=revision))
        revision = reply["revision"]
        return reply

    ids = [
        change(proofreader, "corrections", staff=STAVES, first_bar=1, last_bar=BARS - 1,
               text=CLEF * 4000)["id"]
        for _ in range(CORRECTIONS)
    ]
    assert change(engraver, "bars/insert", at=5000, count=1)["bars"] == BARS

    server.kill()
    server.wait()
    server = start()
    listed = read_all(editor, f"{score}/corrections")
    assert [item["id"] for item in listed] == ids
    around_new_bar = [{"first": 1, "last": 4999}, {"first": 5001, "last": BARS}]
    assert all(item["bars"] == around_new_bar for item in listed)

    assert change(engraver, "bars/delete", at=2, count=BARS - 1)["bars"] == 1
    for correction in ids:
        change(engraver, f"corrections/{correction}/resolve", note=CLEF * 4000)
        assert change(proofreader, f"corrections/{correction}/close")["deleted_bars"] == BARS - 2
    for part in range(1, PARTS + 1):
        change(proofreader, f"parts/{part}/agree")
    assert call(editor, "POST", f"{score}/release")["released"]["by"] == "ada"
    assert len(read_all(editor, f"{score}/history")) == revision + 1
    assert len(read_all(editor, f"{score}/corrections/{ids[0]}/history")) == 3
    assert read_all(editor, "/scores")[0]["is_released"]

    server.terminate()
    assert server.wait(20) == 0, "the server didn't stop cleanly"
    for route, seconds in slowest.items():
        print(f"{seconds * 1000:6.0f} ms  {route}")
finally:
    server.kill()
