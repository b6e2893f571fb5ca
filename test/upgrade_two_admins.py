#!/usr/bin/env python3
"""Starts the built server on data from when it could have two admins at once.

The build of commit 98a59d4 wrote two_admins.tar.xz, and two_admins.json is what it showed. It has
the admins ada and bea, pia and eno, and a score that ada released without naming a revision.
Everyone's password is service.PASSWORD.
"""
from service import PASSWORD, call, log_in, old_replies, read_score, serving, use_old_data

ZED = {"name": "zed", "role": "editor"}

use_old_data("two_admins")
shown = old_replies("two_admins")


def check_score(editor):
    score_id = shown["score"]["id"]
    refusal = call(editor, "POST", f"/scores/{score_id}/release", {"revision": 3}, refused=409)
    assert refusal["error"] == "released"
    assert read_score(editor, score_id) == shown


with serving("bea"):
    ada, bea = log_in("ada"), log_in("bea")
    for admin, other in [(ada, bea), (bea, ada)]:
        call(admin, "DELETE", "/people/" + call(other, "GET", "/me")["id"], refused=403)
        call(admin, "POST", "/people", ZED)
        check_score(admin)

with serving("cyd"):
    for name, token in [("ada", ada), ("bea", bea)]:
        call(token, "GET", "/me", refused=401)
        refusal = call(None, "POST", "/login", {"name": name, "password": PASSWORD}, refused=403)
        assert refusal["error"] == "shut_out"

    cyd = log_in("cyd")
    call(cyd, "POST", "/people", ZED)
    check_score(cyd)
    people = call(cyd, "GET", "/people")["people"]
    assert {person["name"]: person["standing"] for person in people} == {
        "ada": "dismissed",
        "bea": "dismissed",
        "cyd": "active",
        "eno": "active",
        "pia": "active",
        "zed": "invited",
    }
