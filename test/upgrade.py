#!/usr/bin/env python3
"""Starts the built server on data that it can no longer make.

The build of commit 98a59d4 wrote two_admins.tar.xz. It has the admins ada and bea, pia and eno,
and a score that ada released without naming a revision. Everyone's password is service.PASSWORD.
"""
import os
import tarfile

from service import PASSWORD, call, log_in, read_all, serving

# What that build showed.
CREATED = {"revision": 1, "by": "ada", "at": "2027-01-06T11:15:12.124Z"}
AGREED = {"revision": 2, "by": "pia", "at": "2027-01-06T11:15:12.124Z"}
RELEASED = {"revision": 3, "by": "ada", "at": "2027-01-06T11:15:12.125Z"}
SCORE = {
    "id": "066464d61ef460ec07b7c517d12c01f3",
    "title": "Air",
    "revision": 3,
    "bars": 32,
    "staves": [{"number": 1, "name": "Flute"}],
    "parts": [
        {"number": 1, "name": "Flute", "staves": [1], "unclosed_corrections": 0, "agreed": AGREED},
    ],
    "released": RELEASED,
}
HISTORY = [
    dict(CREATED, change={"type": "created", "bars": 32}, canceled_agreements=[]),
    dict(AGREED, change={"type": "agreed", "part": 1}, canceled_agreements=[]),
    dict(RELEASED, change={"type": "released"}, canceled_agreements=[]),
]
ZED = {"name": "zed", "role": "editor"}


def check_score(editor):
    path = f"/scores/{SCORE['id']}"
    refusal = call(editor, "POST", f"{path}/release", {"revision": 3}, refused=409)
    assert refusal["error"] == "released"
    assert call(editor, "GET", path) == SCORE
    assert read_all(editor, f"{path}/history") == HISTORY


with tarfile.open(os.path.join(os.path.dirname(__file__), "two_admins.tar.xz")) as archive:
    archive.extractall("data")

with serving("bea"):
    ada, bea = log_in("ada"), log_in("bea")
    for admin, other in [(ada, bea), (bea, ada)]:
        call(admin, "DELETE", "/people/" + call(other, "GET", "/me")["id"], refused=403)
        call(admin, "POST", "/people", ZED)
        check_score(admin)

with serving("cyd"):
    for name, token in [("ada", ada), ("bea", bea)]:
        call(token, "GET", "/me", refused=401)
        refusal = call(None, "POST", "/login", {"name": name, "password": PASSWORD}, refused=403)
        assert refusal["error"] == "shut_out"

    cyd = log_in("cyd")
    call(cyd, "POST", "/people", ZED)
    check_score(cyd)
    people = call(cyd, "GET", "/people")["people"]
    assert {person["name"]: person["standing"] for person in people} == {
        "ada": "dismissed",
        "bea": "dismissed",
        "cyd": "active",
        "eno": "active",
        "pia": "active",
        "zed": "invited",
    }
