#!/usr/bin/env python3
"""Starts the built server on data from when a correction had just one staff.

The build of commit d8096bb wrote one_staff.tar.xz, and one_staff.json is what it showed. The
quartet has a correction that was raised on staff 2 (2) and resolved (3), and then part 1 was agreed
(4). The sonata has one closed correction and two open ones, which all lost a bar (7).
"""
from service import call, log_in, old_replies, read_score, serving, use_old_data

use_old_data("one_staff")
quartet, sonata = old_replies("one_staff")
for correction in quartet["corrections"] + sonata["corrections"]:
    correction["staves"] = [{"staff": correction["staff"], "status": correction["status"]}]

with serving():
    pia = log_in("pia")
    for shown in [quartet, sonata]:
        assert read_score(pia, shown["score"]["id"]) == shown

    close = f"/scores/{quartet['score']['id']}/corrections/{quartet['corrections'][0]['id']}/close"
    refusal = call(pia, "POST", close, {"revision": 2, "staves": [2]}, refused=409)
    assert refusal["error"] == "stale"
    closed = call(pia, "POST", close, {"revision": 3, "staves": [2]})
    assert closed["revision"] == 5 and closed["staves"] == [{"staff": 2, "status": "closed"}]
    changed = read_score(pia, quartet["score"]["id"])
    assert changed["score"]["parts"][0]["agreed"]["revision"] == 4
    assert changed["history"][4]["change"] == {"type": "closed", "correction": closed["id"]}

# The data now has corrections in both forms.
with serving():
    for shown in [changed, sonata]:
        assert read_score(pia, shown["score"]["id"]) == shown

    # One that's still in the old form can be extended.
    old = sonata["corrections"][0]
    extend = f"/scores/{sonata['score']['id']}/corrections/{old['id']}/extend"
    refusal = call(pia, "POST", extend, {"revision": 6, "staves": [4]}, refused=409)
    assert refusal["error"] == "stale"
    assert call(pia, "POST", extend, {"revision": 7, "staves": [4]}) == dict(
        old, revision=9, status="open", staves=old["staves"] + [{"staff": 4, "status": "open"}])
