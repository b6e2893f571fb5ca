#!/usr/bin/env python3
"""Starts the built server on data from before a correction could be extended.

The build of commit 64c03d1 wrote fixed_staves.tar.xz, and fixed_staves.json is what it showed. Its
correction was raised on staves 1 and 2 (2), and resolved on staff 1 (3).
"""
from service import call, log_in, old_replies, read_score, serving, use_old_data

use_old_data("fixed_staves")
shown = old_replies("fixed_staves")
score_id, correction_id = shown["score"]["id"], shown["corrections"][0]["id"]

with serving():
    pia = log_in("pia")
    assert read_score(pia, score_id) == shown

    extend = f"/scores/{score_id}/corrections/{correction_id}/extend"
    extended = call(pia, "POST", extend, {"revision": 3, "staves": [3]})
    assert extended["revision"] == 4
    statuses = [(on["staff"], on["status"]) for on in extended["staves"]]
    assert statuses == [(1, "resolved"), (2, "open"), (3, "open")]
    changed = read_score(pia, score_id)
    assert changed["corrections"] == [extended] and changed["history"][:3] == shown["history"]

with serving():
    assert read_score(pia, score_id) == changed
