#!/usr/bin/env python3
"""Takes the largest score from creation to release on the built server, and kills it on the way."""
from service import call, hire, log_in, print_slowest, read_all, start

BARS, STAVES, PARTS, CORRECTIONS = 10_000, 200, 200, 200
CLEF = "\U0001d11e"  # four bytes, and twelve as JSON escapes it

server = start()
try:
    editor = log_in("ada")
    proofreader, engraver = hire(editor, "pia", "proofreader"), hire(editor, "eno", "engraver")
    name = CLEF * 200
    score = "/scores/" + call(editor, "POST", "/scores", {
        "title": name,
        "bars": BARS - 1,
        "staves": [name] * STAVES,
        "parts": [{"name": name, "staves": list(range(1, STAVES + 1))}] * PARTS,
    })["id"]
    revision = 1

    def change(token, path, **body):
        global revision
        reply = call(token, "POST", f"{score}/{path}", dict(body, revision=revision))
        revision = reply["revision"]
        return reply

    ids = [
        change(proofreader, "corrections", staff=STAVES, first_bar=1, last_bar=BARS - 1,
               text=CLEF * 4000)["id"]
        for _ in range(CORRECTIONS)
    ]
    assert change(engraver, "bars/insert", at=5000, count=1)["bars"] == BARS

    server.kill()
    server.wait()
    server = start()
    listed = read_all(editor, f"{score}/corrections")
    assert [item["id"] for item in listed] == ids
    around_new_bar = [{"first": 1, "last": 4999}, {"first": 5001, "last": BARS}]
    assert all(item["bars"] == around_new_bar for item in listed)

    assert change(engraver, "bars/delete", at=2, count=BARS - 1)["bars"] == 1
    for correction in ids:
        change(engraver, f"corrections/{correction}/resolve", note=CLEF * 4000)
        assert change(proofreader, f"corrections/{correction}/close")["deleted_bars"] == BARS - 2
    for part in range(1, PARTS + 1):
        change(proofreader, f"parts/{part}/agree")
    assert change(editor, "release")["released"]["by"] == "ada"
    assert len(read_all(editor, f"{score}/history")) == revision
    assert len(read_all(editor, f"{score}/corrections/{ids[0]}/history")) == 3
    assert read_all(editor, "/scores")[0]["is_released"]

    server.terminate()
    assert server.wait(20) == 0, "the server didn't stop cleanly"
    print_slowest()
finally:
    server.kill()
