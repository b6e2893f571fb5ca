#!/usr/bin/env python3
"""Starts the built server with settings whose exact bytes matter.

The build of commit 127696e wrote garbled_admin.tar.xz. There a start with LATIN_1 replaced ada.
"""
from service import call, hire, log_in, refused_start, serving, use_old_data

LATIN_1 = b"Jos\xe9"
GARBLED = "Jos\U0010fee9"  # how Stet reads those bytes


def standings(reader):
    people = call(reader, "GET", "/people")["people"]
    return {person["name"]: person["standing"] for person in people}


assert "ADMIN_NAME" in refused_start(LATIN_1)

with serving("ada"):
    ada = log_in("ada")
    for name, role in [("pia", "proofreader"), ("tim", "proofreader"), ("eno", "engraver")]:
        hire(ada, name, role)

for name in [LATIN_1, GARBLED]:
    assert "ADMIN_NAME" in refused_start(name)
assert "ADMIN_PASSWORD" in refused_start("cyd", password=None)

with serving(None, password=None):
    assert standings(ada) == dict.fromkeys(["ada", "pia", "tim", "eno"], "active")

with serving("José"):
    call(ada, "GET", "/me", refused=401)
    assert standings(log_in("José"))["ada"] == "dismissed"

# The settings that added a garbled admin still serve, and so does the name that they log in by.
use_old_data("garbled_admin")
for name in [LATIN_1, GARBLED]:
    with serving(name):
        assert standings(log_in(GARBLED)) == {"ada": "dismissed", GARBLED: "active"}

with serving("José"):
    assert standings(log_in("José")) == {"ada": "dismissed", GARBLED: "dismissed", "José": "active"}
