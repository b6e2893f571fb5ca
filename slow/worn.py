#!/usr/bin/env python3
"""Checks that no request about a score gets slow, however much its bars have been edited.

It takes a few minutes, so the gate leaves it out. Run it after `stet build`:

    PROGRAM=tmp/main PORT=8099 slow/worn.py
"""
import os
import sys
import tempfile

sys.path.append(os.path.join(os.path.dirname(__file__), "..", "test"))
from service import Score, hire, log_in, print_slowest, read_all, serving, slowest

BARS, CORRECTIONS, DELETIONS = 9_999, 200, 60_000
MAX_SECONDS = 0.5  # Every other change waits for a change, and one that takes a second is refused.

folder = tempfile.TemporaryDirectory()
os.environ["DATA"] = folder.name
with folder, serving():
    editor = log_in("ada")
    proofreader, engraver = hire(editor, "pia", "proofreader"), hire(editor, "eno", "engraver")
    score = Score(editor, {
        "title": "Air",
        "bars": 1,
        "staves": ["Flute 1", "Flute 2"],
        "parts": [{"name": "Flutes", "staves": [1, 2]}],
    })

    # No two neighboring bars came in together, so a correction is in as many pieces as it can be.
    for _ in range(BARS - 1):
        score.change(engraver, "bars/insert", at=1, count=1)
    corrections = [
        score.change(proofreader, "corrections", staff=1, first_bar=1, last_bar=BARS,
                     text="Add a slur")
        for _ in range(CORRECTIONS)
    ]
    for _ in range(DELETIONS):
        score.change(engraver, "bars/insert", at=1, count=1)
        score.change(engraver, "bars/delete", at=1, count=1)

    # Each is resolved and extended from the oldest revision that's allowed, before every deletion.
    for correction in corrections:
        path = f"corrections/{correction['id']}"
        score.change(engraver, f"{path}/resolve", revision=correction["revision"])
        score.change(proofreader, f"{path}/extend", revision=correction["revision"], staves=[2])
        score.change(engraver, f"{path}/resolve")
        assert score.change(proofreader, f"{path}/close")["bars"] == [{"first": 1, "last": BARS}]
        assert len(read_all(editor, f"{score.path}/{path}/history")) == 5

    assert len(read_all(editor, f"{score.path}/corrections")) == CORRECTIONS
    assert len(read_all(editor, f"{score.path}/history")) == score.revision
    assert score.change(engraver, "bars/delete", at=2, count=BARS - 1)["bars"] == 1
    score.change(proofreader, "parts/1/agree")
    assert score.change(editor, "release")["released"]["by"] == "ada"

    print_slowest()
    assert max(slowest.values()) < MAX_SECONDS
