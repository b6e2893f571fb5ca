#!/usr/bin/env python3
"""Starts the built server with settings whose exact bytes matter."""
from service import call, hire, log_in, refused_start, serving

LATIN_1 = b"Jos\xe9"
GARBLED = "Jos\U0010fee9"  # how Stet reads those bytes


def standings(reader):
    people = call(reader, "GET", "/people")["people"]
    return {person["name"]: person["standing"] for person in people}


assert "ADMIN_NAME" in refused_start(LATIN_1)

with serving("ada"):
    ada = log_in("ada")
    for name, role in [("pia", "proofreader"), ("tim", "proofreader"), ("eno", "engraver")]:
        hire(ada, name, role)

for name in [LATIN_1, GARBLED]:
    assert "ADMIN_NAME" in refused_start(name)
assert "ADMIN_PASSWORD" in refused_start("cyd", password=None)

with serving(None, password=None):
    assert standings(ada) == dict.fromkeys(["ada", "pia", "tim", "eno"], "active")

with serving("José"):
    call(ada, "GET", "/me", refused=401)
    assert standings(log_in("José"))["ada"] == "dismissed"
