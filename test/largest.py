#!/usr/bin/env python3
"""Takes the largest score from creation to release on the built server, and kills it on the way."""
from service import Score, call, hire, log_in, print_slowest, read_all, serving

BARS, STAVES, PARTS, CORRECTIONS = 10_000, 200, 200, 200
EVERY_STAFF = list(range(1, STAVES + 1))
CLEF = "\U0001d11e"  # four bytes, and twelve as JSON escapes it

with serving():
    editor = log_in("ada")
    proofreader, engraver = hire(editor, "pia", "proofreader"), hire(editor, "eno", "engraver")
    name = CLEF * 200
    score = Score(editor, {
        "title": name,
        "bars": BARS - 1,
        "staves": [name] * STAVES,
        "parts": [{"name": name, "staves": EVERY_STAFF}] * PARTS,
    })

    finding = {"first_bar": 1, "last_bar": BARS - 1, "text": CLEF * 4000}
    ids = [
        score.change(proofreader, "corrections", **finding, **place)["id"]
        for place in [{"staff": STAVES}, {"staves": EVERY_STAFF[::-1]}]
        for _ in range(CORRECTIONS)
    ]
    for added in [1, STAVES // 2, STAVES - 1]:
        raised = score.change(proofreader, "corrections", **finding, staves=EVERY_STAFF[added:])
        ids.append(raised["id"])
        score.change(proofreader, f"corrections/{ids[-1]}/extend", staves=EVERY_STAFF[:added][::-1],
                     note=CLEF * 4000)
    assert score.change(engraver, "bars/insert", at=5000, count=1)["bars"] == BARS

with serving() as server:
    listed = read_all(editor, f"{score.path}/corrections")
    assert [item["id"] for item in listed] == ids
    around_new_bar = [{"first": 1, "last": 4999}, {"first": 5001, "last": BARS}]
    assert all(item["bars"] == around_new_bar for item in listed)
    assert listed[-1]["staves"] == [{"staff": staff, "status": "open"} for staff in EVERY_STAFF]
    on_first_staff = read_all(editor, f"{score.path}/corrections", f"&part={PARTS}&staff=1")
    assert on_first_staff == listed[CORRECTIONS:]
    parts = call(editor, "GET", score.path)["parts"]
    assert [part["unclosed_corrections"] for part in parts] == [len(ids)] * PARTS

    assert score.change(engraver, "bars/delete", at=2, count=BARS - 1)["bars"] == 1
    for item in listed:
        path, staves = f"corrections/{item['id']}", [on["staff"] for on in item["staves"]]
        score.change(engraver, f"{path}/resolve", staves=staves, note=CLEF * 4000)
        assert score.change(proofreader, f"{path}/close")["deleted_bars"] == BARS - 2
    for part in range(1, PARTS + 1):
        score.change(proofreader, f"parts/{part}/agree")
    call(editor, "DELETE", "/people/" + call(proofreader, "GET", "/me")["id"])
    assert all(part["agreed"]["by_dismissed"] for part in call(editor, "GET", score.path)["parts"])
    long_query = "status=closed&" * 500 + "x" * 1000
    refusal = call(editor, "GET", f"{score.path}/corrections?{long_query}", refused=400)
    assert refusal["field"] == "x" * 1000
    assert score.change(editor, "release")["released"]["by"] == "ada"
    assert len(read_all(editor, f"{score.path}/history")) == score.revision
    assert len(read_all(editor, f"{score.path}/corrections/{ids[0]}/history")) == 3
    assert read_all(editor, "/scores")[0]["is_released"]

    server.terminate()
    assert server.wait(20) == 0, "the server didn't stop cleanly"
    print_slowest()
