import tasks
import server/scenarios { anonymous, kill, start }
import ./office { bar_edit, duet, finding, hire, quartet, refusal, seen, trio, with_office }

with scenarios

test "a proofreader pins a correction to a staff and a range of bars" {
  with_office(o => {
    shown = o.engraver.get(o.raise([2], 4, 6))
    expect shown.text_at("status") == "open" and shown.int_at("staff") == 2
    expect shown.json_at("staves") == `[{"staff":2,"status":"open"}]`
    expect shown.json_at("bars") == `[{"first":4,"last":6}]` and shown.int_at("deleted_bars") == 0
    expect shown.text_at("text") == "F should be F sharp" and shown.text_at("raised.by") == "pia"
    expect o.editor.get("{o.score}/history").text_at("items.1.change.correction")
      == shown.text_at("id")
  })
}

test "a correction needs a proofreader, and a place that's in the score" {
  with_office(o => {
    path = "{o.score}/corrections"
    expect refusal(o.engraver.post(path, finding([1], 1, 1))) == "403 wrong_role"
    expect refusal(o.editor.post(path, finding([1], 1, 1))) == "403 wrong_role"
    expect refusal(o.proofreader.post(path, finding([4], 1, 1))) == "400 no_such_staff"
    expect refusal(o.proofreader.post(path, finding([1], 10, 11))) == "400 no_such_bars"
    expect refusal(o.proofreader.post(path, finding([1], 5, 4))) == "400 no_such_bars"
    expect o.proofreader.post(path, finding([1], 0, 4)).status() == 400
    expect o.proofreader.post("/scores/other/corrections", finding([1], 1, 1)).status() == 404
    expect o.editor.get(o.score).int_at("revision") == 1
  })
}

test "a correction's text and a step's note have 1 to 4,000 characters" {
  with_office(duet, o => {
    (list, body) = ("{o.score}/corrections", finding([1], 4, 6))
    for text in [" ", "é".repeat(4_001)] {
      reply = o.proofreader.post(list, body.replace("F should be F sharp", text))
      expect refusal(reply) == "400 bad_request" and reply.text_at("field") == "text"
    }

    raised = o.proofreader.post(list, body.replace("F should be F sharp", "é".repeat(4_000)))
    expect raised.status() == 201
    for note in ["", "é".repeat(4_001)] {
      noted = json.object().put("revision", 2).put("note", note).finish()
      reply = o.engraver.post("{list}/{raised.text_at("id")}/resolve", noted)
      expect refusal(reply) == "400 bad_request" and reply.text_at("field") == "note"
    }

    expect o.revision() == 2
  })
}

test "bars that are the wrong way round are refused for that" {
  with_office(duet, o => {
    path = "{o.score}/corrections"
    for (first, last, reason) in [
      (6, 4, "first_bar is after last_bar"),
      (10, 9, "first_bar is after last_bar"),
      (4, 9, "the score's bars run from 1 to 8"),
    ] {
      reply = o.proofreader.post(path, finding([1], first, last))
      expect refusal(reply) == "400 no_such_bars" and reply.text_at("message") == reason
    }

    expect refusal(o.engraver.post(path, finding([1], 6, 4))) == "403 wrong_role"
    expect refusal(o.proofreader.post(path, finding([1], 6, 4, 2))) == "400 no_such_revision"
    expect refusal(o.proofreader.post(path, finding([3], 6, 4))) == "400 no_such_staff"
    expect o.revision() == 1
  })
}

test "corrections are listed by score, part and staff" {
  with_office(o => {
    for staff in [1, 2, 3, 3] { _ = o.raise([staff], 1, 1) }
    for (query, count) in [
      ("", 4),
      ("part=2", 1),
      ("part=3", 3),
      ("staff=3", 2),
      ("part=1&staff=3", 0),
    ] {
      expect o.editor.get("{o.score}/corrections?{query}").int_at("items.size") == count
    }

    expect o.editor.get("{o.score}/corrections?part=4").status() == 404
    other = "/scores/{o.editor.post("/scores", trio).text_at("id")}"
    expect o.editor.get("{other}/corrections").int_at("items.size") == 0
    expect o.editor.get(o.raise([1], 1, 1).replace(o.score, other)).status() == 404
  })
}

// A field of each item on a page.
fn numbers_at(page: scenarios.Reply, field: Str) -> List<Int> {
  List.filled_by(page.int_at("items.size"), at => page.int_at("items.{at}.{field}"))
}

test "corrections and events come 50 to a page, and a filter carries on to the next" {
  with_office(duet, o => {
    for revision in 2..=52 {
      _ = o.raise([if revision is 2 | 27 | 52 { 2 } else { 1 }], 1, 1)
    }

    pages: List<(Text, Text, List<Int>, List<Int>)> = [
      ("corrections?", "raised.revision", List.filled_by(50, at => at + 2), [52]),
      ("history?", "revision", List.filled_by(50, at => at + 1), [51, 52]),
      ("corrections?staff=2&limit=2", "raised.revision", [2, 27], [52]),
    ]
    for (list, field, on_first, on_second) in pages {
      first = o.editor.get("{o.score}/{list}")
      second = o.editor.get("{o.score}/{list}&from={first.text_at("next")}")
      expect numbers_at(first, field) == on_first and numbers_at(second, field) == on_second
      expect second.json_at("next") == "null"
    }
  })
}

test "a list leaves out an empty filter, and refuses a bad one" {
  with_office(duet, o => {
    _ = o.raise([1], 4, 6)
    list = "{o.score}/corrections"
    expect o.editor.get("{list}?staff=&part=").int_at("items.size") == 1
    for (target, outcome) in [
      ("{list}?staff=3", "400 no_such_staff"),
      ("{list}?part=3", "404 not_found"),
      ("{list}?limit=0", "400 bad_request"),
      ("{list}?limit=201", "400 bad_request"),
      ("{list}?staff=1&staff=2", "400 bad_request"),
      ("/scores/none/corrections", "404 not_found"),
      ("/scores/none/corrections?x=1", "400 unknown_name"),
    ] {
      expect refusal(o.editor.get(target)) == outcome
    }
  })
}

test "a list refuses a misspelled filter, and names it" {
  with_office(duet, o => {
    path = o.raise([1], 4, 6)
    list = "{o.score}/corrections"
    for (target, field) in [
      ("{list}?staves=2", "staves"),
      ("{list}?staff=1&bar=1", "bar"),
      ("{list}?Part=2", "Part"),
      ("{list}?x", "x"),
      ("/scores?status=released", "status"),
      ("{o.score}/history?part=2", "part"),
      ("{path}/history?staff=1", "staff"),
    ] {
      reply = o.editor.get(target)
      expect reply.status() == 400
      expect reply.text_at("error") == "unknown_name" and reply.text_at("field") == field
      expect anonymous().get(target).status() == 401
    }

    expect o.editor.get("{list}?staff=2").int_at("items.size") == 0
    listed = o.editor.get("{list}?part=1&status=open&status=resolved&from=&limit=5")
    expect listed.int_at("items.size") == 1 and path.ends_with(listed.text_at("items.0.id"))
  })
}

test "a correction can't be reached through another score" {
  with_office(o => {
    path = o.raise([1], 4, 6)
    other = "/scores/{o.editor.post("/scores", trio).text_at("id")}"
    astray = path.replace(o.score, other)
    expect refusal(o.engraver.post("{astray}/resolve", seen(1))) == "404 not_found"
    expect refusal(o.engraver.get("{astray}/history")) == "404 not_found"
  })
}

test "a correction is resolved and then closed, and can be reopened after either" {
  with_office(o => {
    path = o.raise([1], 4, 6)
    for (step, outcome) in [
      ("close", "409 wrong_status"),
      ("reopen", "409 wrong_status"),
      ("resolve", "resolved"),
      ("resolve", "409 wrong_status"),
      ("reopen", "open"),
      ("resolve", "resolved"),
      ("close", "closed"),
      ("close", "409 wrong_status"),
      ("resolve", "409 wrong_status"),
      ("reopen", "open"),
      ("forget", "404 not_found"),
    ] {
      reply = o.step(path, step)
      expect outcome == if reply.status() == 200 { reply.text_at("status") } else { refusal(reply) }
    }
  })
}

test "an engraver only resolves, and only an engraver does" {
  with_office(o => {
    path = o.raise([1], 4, 6)
    for client in [o.proofreader, o.editor] {
      expect refusal(client.post("{path}/resolve", seen(2))) == "403 wrong_role"
    }

    _ = o.step(path, "resolve")
    for client in [o.engraver, o.editor] {
      expect refusal(client.post("{path}/close", seen(3))) == "403 wrong_role"
      expect refusal(client.post("{path}/reopen", seen(3))) == "403 wrong_role"
    }

    expect o.editor.get("{o.score}/corrections?status=open&status=resolved").int_at("items.size")
      == 1
    expect o.editor.get("{o.score}/corrections?status=closed").int_at("items.size") == 0
  })
}

test "nobody closes a second fix on the strength of the first" {
  with_office(o => {
    path = o.raise([1], 4, 6)
    first_fix = o.step(path, "resolve").int_at("revision")
    for step in ["reopen", "resolve"] { _ = o.step(path, step) }
    expect refusal(o.proofreader.post("{path}/close", seen(first_fix))) == "409 stale"
  })
}

test "nobody closes a correction whose bars were deleted after they looked" {
  with_office(o => {
    path = o.raise([1], 4, 6)
    expect o.step(path, "resolve").int_at("revision") == 3
    (at, count) = each((4, 3), (3, 2), (5, 1), (6, 5))
    expect o.edit_bars("delete", at, count).int_at("revision") == 4
    expect refusal(o.proofreader.post("{path}/close", seen(3))) == "409 stale"
    expect o.proofreader.post("{path}/close", seen(4)).text_at("status") == "closed"
  })
}

test "a correction that only moves, or loses bars before they look, doesn't outdate a step" {
  with_office(o => {
    path = o.raise([1], 4, 7)
    _ = o.step(path, "resolve")
    looked = o.edit_bars("delete", 7, 1).int_at("revision")
    for (kind, at) in [("delete", 7), ("delete", 3), ("insert", 4), ("delete", 4)] {
      expect o.edit_bars(kind, at, 1).status() == 200
    }

    expect o.proofreader.post("{path}/close", seen(looked)).text_at("status") == "closed"
  })
}

test "a close that races the deletion of its bars comes first, or is refused" {
  with_office(o => {
    path = o.raise([1], 4, 6)
    _ = o.step(path, "resolve")
    replies = simulate(only: [], () => tasks.map_index(2, i => if i == 0 {
      o.proofreader.post("{path}/close", seen(3))
    } else {
      o.engraver.post("{o.score}/bars/delete", bar_edit(4, 3, 3))
    }))

    expect replies[1].status() == 200
    if replies[1].int_at("revision") == 4 {
      expect refusal(replies[0]) == "409 stale"
    } else {
      expect replies[0].int_at("revision") == 4 and replies[0].int_at("deleted_bars") == 0
    }
  })
}

test "a closed correction is still at its music when it's reopened" {
  with_office(o => {
    path = o.raise([1], 4, 6)
    for step in ["resolve", "close"] { _ = o.step(path, step) }
    _ = o.edit_bars("insert", 1, 3)
    expect o.step(path, "reopen").json_at("bars") == `[{"first":7,"last":9}]`
  })
}

test "a correction's history has its own steps, with their notes" {
  with_office(o => {
    path = o.raise([1], 4, 6)
    _ = o.raise([1], 4, 6)
    _ = o.engraver.post("{path}/resolve", `{"revision":2,"note":"Sharpened"}`)
    events = o.editor.get("{path}/history")
    expect events.int_at("items.size") == 2 and events.text_at("items.1.by") == "eno"
    expect events.text_at("items.1.change.type") == "resolved"
    expect events.text_at("items.1.change.note") == "Sharpened"
  })
}

test "each kind of event has its own fields" {
  with_office(duet, o => {
    path = o.raise([1], 4, 6)
    _ = o.engraver.post("{path}/resolve", `{"revision":2,"note":"Sharpened"}`)
    _ = o.step(path, "reopen")
    _ = o.extend(path, [2])
    for step in ["resolve", "close"] { _ = o.step(path, step) }
    for kind in ["insert", "delete"] { _ = o.edit_bars(kind, 2, 2) }
    for part in [1, 2] { _ = o.agree(part) }
    _ = o.release()

    (events, id) = (o.editor.get("{o.score}/history"), o.editor.get(path).text_at("id"))
    for at, change in [
      `{"type":"created","bars":8}`,
      `{"type":"raised","correction":"ID","staff":1,"bars":{"first":4,"last":6}}`,
      `{"type":"resolved","correction":"ID","note":"Sharpened"}`,
      `{"type":"reopened","correction":"ID"}`,
      `{"type":"extended","correction":"ID","staves":[2]}`,
      `{"type":"resolved","correction":"ID","staves":[1,2]}`,
      `{"type":"closed","correction":"ID","staves":[1,2]}`,
      `{"type":"bars_inserted","first":2,"last":3}`,
      `{"type":"bars_deleted","first":2,"last":3}`,
      `{"type":"agreed","part":1}`,
      `{"type":"agreed","part":2}`,
      `{"type":"released"}`,
    ] {
      expect events.json_at("items.{at}.change").replace(id, "ID") == change
    }
  })
}

test "one correction is raised on several staves, and touches each part that has one" {
  with_office(quartet, o => {
    for part in 1..=4 { _ = o.agree(part) }
    raised = o.proofreader.post("{o.score}/corrections", finding([4, 1, 3], 4, 6, 5))
    expect raised.status() == 201 and raised.int_at("revision") == 6
    expect raised.int_at("staff") == 1 and raised.text_at("status") == "open"
    expect raised.json_at("staves")
      == `[{"staff":1,"status":"open"},{"staff":3,"status":"open"},{"staff":4,"status":"open"}]`
    expect o.latest("change").replace(raised.text_at("id"), "ID")
      == `{"type":"raised","correction":"ID","staff":1,"staves":[1,3,4],`
        + `"bars":{"first":4,"last":6}}`
    expect o.latest("canceled_agreements") == "[1,3,4]"
    expect o.unclosed() == [1, 0, 1, 1] and o.agreed() == [2]

    _ = o.raise([1], 1, 1)
    expect o.unclosed() == [2, 0, 1, 2]
  })
}

test "a raising has either a staff, or a list of different staves that are in the score" {
  with_office(quartet, o => {
    path = "{o.score}/corrections"
    rest = `"revision":1,"first_bar":4,"last_bar":6,"text":"Slower"}`
    for place in [
      "",
      `"staves":[],`,
      `"staves":[2,2],`,
      `"staves":[2,1,2],`,
      `"staves":[0],`,
      `"staves":[1,201],`,
      `"staff":2,"staves":[2],`,
      `"staff":null,"staves":null,`,
    ] {
      for client in [o.proofreader, o.engraver] {
        expect refusal(client.post(path, `{` + place + rest)) == "400 bad_request"
      }
    }

    expect refusal(o.proofreader.post(path, finding([1, 5], 4, 6))) == "400 no_such_staff"
    expect o.revision() == 1
    expect o.proofreader.post(path, `{"staff":null,"staves":[2],` + rest).status() == 201
  })
}

test "a list of one staff is the same as that staff" {
  with_office(quartet, o => {
    raised = o.proofreader.post("{o.score}/corrections", finding([2], 4, 6, as_list: true))
    id = raised.text_at("id")
    path = "{o.score}/corrections/{id}"
    expect o.latest("change").replace(id, "ID")
      == `{"type":"raised","correction":"ID","staff":2,"bars":{"first":4,"last":6}}`
    expect refusal(o.step(path, "resolve", [])) == "400 bad_request"
    expect refusal(o.step(path, "resolve", [2, 2])) == "400 bad_request"
    expect o.step(path, "resolve", [2]).int_at("revision") == 3
    expect o.latest("change").replace(id, "ID") == `{"type":"resolved","correction":"ID"}`
  })
}

test "a part waits only for its own staves, and a release waits for all of them" {
  with_office(quartet, o => {
    path = o.raise([1, 2, 3, 4], 4, 6)
    expect o.step(path, "resolve", [3, 1]).int_at("revision") == 3
    expect o.latest("change.staves") == "[1,3]"
    expect o.step(path, "close").text_at("status") == "open"
    expect o.latest("change.staves") == "[1,3]"
    expect o.statuses(path) == "closed open closed open" and o.unclosed() == [0, 1, 1, 1]
    expect o.agree(1).int_at("revision") == 5
    for reply in [o.agree(3), o.agree(4), o.release()] {
      expect refusal(reply) == "409 unclosed_corrections"
    }

    for (query, count) in [
      ("part=3", 1),
      ("part=3&status=open", 1),
      ("staff=3&status=closed", 1),
      ("status=closed", 1),
      ("part=1&status=open", 0),
      ("part=1&staff=2", 0),
      ("status=resolved", 0),
    ] {
      expect o.editor.get("{o.score}/corrections?{query}").int_at("items.size") == count
    }

    kill()
    start([])
    expect o.step(path, "resolve").text_at("status") == "resolved"
    expect o.latest("change.staves") == "[2,4]"
    expect refusal(o.step(path, "resolve")) == "409 wrong_status"
    expect o.step(path, "close").text_at("status") == "closed"
    expect o.editor.get(o.score).int_at("parts.0.agreed.revision") == 5
    for part in 2..=4 { expect o.agree(part).status() == 200 }
    expect o.release().int_at("released.revision") == 11
  })
}

test "people who work on different staves don't get in each other's way" {
  with_office(quartet, o => {
    pat = hire(o.editor, "pat", "proofreader")
    path = o.raise([1, 2], 4, 6)
    _ = o.step(path, "resolve")
    expect o.step(path, "close", [1]).int_at("revision") == 4
    expect refusal(pat.post("{path}/close", seen(3))) == "409 stale"
    expect refusal(pat.post("{path}/reopen", seen(3, [1]))) == "409 stale"
    expect pat.post("{path}/close", seen(3, [2])).int_at("revision") == 5
    expect refusal(o.proofreader.post("{o.score}/parts/4/agree", seen(4))) == "409 stale"
    expect o.proofreader.post("{o.score}/parts/1/agree", seen(4)).int_at("revision") == 6

    for part in [2, 4] { _ = o.agree(part) }
    expect pat.post("{path}/reopen", seen(8, [2])).int_at("revision") == 9
    expect o.latest("canceled_agreements") == "[2,4]" and o.agreed() == [1]
    expect refusal(o.step(path, "resolve", [1, 2])) == "409 wrong_status"
    expect refusal(o.step(path, "resolve", [1, 3])) == "400 no_such_staff"
    expect refusal(o.engraver.post("{path}/close", seen(9, [2]))) == "403 wrong_role"
    expect o.revision() == 9 and o.statuses(path) == "closed open"
  })
}

test "a step on one staff is outdated by the raising or a lost bar, but not by an insertion" {
  with_office(quartet, o => {
    resolve = "{o.raise([1, 2], 4, 6)}/resolve"
    for staff in [1, 3] {
      expect refusal(o.engraver.post(resolve, seen(1, [staff]))) == "409 stale"
    }

    _ = o.edit_bars("insert", 5, 2)
    expect o.engraver.post(resolve, seen(2, [1])).json_at("bars")
      == `[{"first":4,"last":4},{"first":7,"last":8}]`
    expect o.edit_bars("delete", 4, 1).int_at("revision") == 5
    expect refusal(o.engraver.post(resolve, seen(4, [2]))) == "409 stale"
    shown = o.engraver.post(resolve, seen(5, [2]))
    expect shown.int_at("revision") == 6 and shown.text_at("status") == "resolved"
    expect shown.json_at("bars") == `[{"first":6,"last":7}]` and shown.int_at("deleted_bars") == 1
  })
}

test "of steps that race, one wins on each staff" {
  with_office(quartet, o => {
    path = o.raise([1, 2, 3], 4, 6)
    _ = o.step(path, "resolve")
    replies = simulate(only: [], () => tasks.map_index(3, i => match i {
      0 => o.proofreader.post("{path}/close", seen(3, [1]))
      1 => o.proofreader.post("{path}/close", seen(3, [2, 3]))
      else => o.proofreader.post("{path}/reopen", seen(3, [3]))
    }))

    expect replies[0].status() == 200 and o.revision() == 5
    if replies[1].status() == 200 {
      expect refusal(replies[2]) == "409 stale" and o.statuses(path) == "closed closed closed"
    } else {
      expect refusal(replies[1]) == "409 stale" and o.statuses(path) == "closed resolved open"
    }
  })
}

test "a proofreader extends a correction, which keeps its text, its bars and who raised it" {
  with_office(quartet, o => {
    pat = hire(o.editor, "pat", "proofreader")
    path = o.raise([2], 4, 6)
    raised = o.editor.get(path)
    id = raised.text_at("id")
    shown = pat.post("{path}/extend", `{"revision":2,"staves":[4,1],"note":"Here too"}`)
    expect shown.status() == 200 and shown.int_at("revision") == 3 and shown.int_at("staff") == 1
    expect shown.json_at("staves")
      == `[{"staff":1,"status":"open"},{"staff":2,"status":"open"},{"staff":4,"status":"open"}]`
    for field in ["id", "text", "bars", "original_bars", "raised"] {
      expect shown.json_at(field) == raised.json_at(field)
    }

    expect shown.text_at("raised.by") == "pia" and shown.int_at("raised.revision") == 2
    expect o.latest("by") == `"pat"`
    expect o.latest("change").replace(id, "ID")
      == `{"type":"extended","correction":"ID","staves":[1,4],"note":"Here too"}`
    expect o.editor.get("{o.score}/history").json_at("items.1.change").replace(id, "ID")
      == `{"type":"raised","correction":"ID","staff":2,"bars":{"first":4,"last":6}}`
    expect o.unclosed() == [1, 1, 1, 1]
  })
}

test "a closed correction is extended, and only its new staves are left to do" {
  with_office(quartet, o => {
    path = o.raise([1], 4, 6)
    for step in ["resolve", "close"] { _ = o.step(path, step) }
    _ = o.agree(1)
    shown = o.extend(path, [3, 4])
    expect shown.int_at("revision") == 6 and shown.text_at("status") == "open"
    expect o.statuses(path) == "closed open open" and o.unclosed() == [0, 0, 1, 0]
    expect o.editor.get("{o.score}/corrections?part=3&status=open").int_at("items.size") == 1
    expect o.editor.get("{o.score}/corrections?part=1&status=open").int_at("items.size") == 0

    kill()
    start([])
    for step in ["resolve", "close"] {
      _ = o.step(path, step)
      expect o.latest("change.staves") == "[3,4]"
    }

    events = o.editor.get("{path}/history")
    expect List.filled_by(events.int_at("items.size"), at => events.int_at("items.{at}.revision"))
      == [2, 3, 4, 6, 7, 8]
    for at in [1, 2] {
      expect not events.json_at("items.{at}.change").contains("staves")
    }

    for part in 2..=4 { expect o.agree(part).status() == 200 }
    expect o.release().int_at("released.revision") == 12
  })
}

test "an extension needs a proofreader and new staves of the score, or it adds none" {
  with_office(quartet, o => {
    path = o.raise([1, 2], 4, 6)
    for body in [
      seen(2),
      `{"revision":2,"staves":null}`,
      seen(2, []),
      seen(2, [3, 3]),
      seen(2, [3, 201]),
    ] {
      for client in [o.proofreader, o.engraver] {
        expect refusal(client.post("{path}/extend", body)) == "400 bad_request"
      }
    }

    expect refusal(o.extend(path, [2, 5])) == "400 no_such_staff"
    expect refusal(o.extend(path, [3, 2])) == "409 already_on_staff"
    expect refusal(o.proofreader.post("{path}/extend", seen(1, [2, 5]))) == "409 stale"
    for client in [o.engraver, o.editor] {
      expect refusal(client.post("{path}/extend", seen(2, [3]))) == "403 wrong_role"
    }

    expect o.revision() == 2
    expect o.editor.get(path).json_at("staves")
      == `[{"staff":1,"status":"open"},{"staff":2,"status":"open"}]`
  })
}

test "an extension is outdated only by the raising or a lost bar" {
  with_office(quartet, o => {
    pat = hire(o.editor, "pat", "proofreader")
    path = o.raise([1], 4, 6)
    _ = o.step(path, "resolve")
    _ = o.edit_bars("insert", 5, 2)
    expect refusal(pat.post("{path}/extend", seen(1, [2]))) == "409 stale"
    expect pat.post("{path}/extend", seen(2, [2])).int_at("revision") == 5
    expect o.latest("change.staves") == "[2]"
    expect o.proofreader.post("{path}/extend", seen(2, [3])).json_at("bars")
      == `[{"first":4,"last":4},{"first":7,"last":8}]`
    expect o.statuses(path) == "resolved open open"

    expect o.edit_bars("delete", 4, 5).int_at("revision") == 7
    expect refusal(o.proofreader.post("{path}/extend", seen(6, [4]))) == "409 stale"
    shown = o.proofreader.post("{path}/extend", seen(7, [4]))
    expect shown.int_at("revision") == 8 and shown.int_at("staves.size") == 4
    expect shown.json_at("bars") == "[]" and shown.int_at("deleted_bars") == 3
  })
}

test "an extension touches the parts that have an added staff, and no others" {
  with_office(quartet, o => {
    path = o.raise([2], 4, 6)
    for step in ["resolve", "close"] { _ = o.step(path, step) }
    for part in [1, 3, 4] { _ = o.agree(part) }
    expect o.extend(path, [1]).int_at("revision") == 8
    expect o.latest("canceled_agreements") == "[1,4]" and o.agreed() == [3]

    for step in ["resolve", "close"] { _ = o.step(path, step) }
    expect refusal(o.proofreader.post("{o.score}/parts/4/agree", seen(7))) == "409 stale"
    expect o.proofreader.post("{o.score}/parts/2/agree", seen(7)).status() == 200
    for part in [1, 4] { _ = o.agree(part) }
    _ = o.release()
    expect refusal(o.extend(path, [3])) == "409 released"
  })
}

test "an extension outdates a step, unless that names only staves that were there before" {
  with_office(quartet, o => {
    path = o.raise([2], 4, 6)
    _ = o.extend(path, [1])
    for body in [seen(2), seen(2, [1]), seen(2, [1, 2])] {
      expect refusal(o.engraver.post("{path}/resolve", body)) == "409 stale"
    }

    expect o.engraver.post("{path}/resolve", seen(2, [2])).int_at("revision") == 4
    expect o.latest("change.staves") == "[2]" and o.statuses(path) == "open resolved"
    _ = o.extend(path, [3])
    expect refusal(o.proofreader.post("{path}/close", seen(4))) == "409 stale"
  })
}

test "of extensions that race, one wins each staff" {
  with_office(quartet, o => {
    path = o.raise([2], 4, 6)
    lists: List<List<Int>> = [[1], [3, 4], [4]]
    replies = simulate(only: [], () => tasks.map_index(3, i => {
      o.proofreader.post("{path}/extend", seen(2, lists[i]))
    }))

    expect replies[0].status() == 200 and o.revision() == 4
    (loser, staff_count) = if replies[1].status() == 200 { (2, 4) } else { (1, 3) }
    expect refusal(replies[loser]) == "409 already_on_staff"
    expect o.editor.get(path).int_at("staves.size") == staff_count
  })
}
