import tasks
import server/scenarios { kill, start }
import ./office { bar_edit, hire, quartet, refusal, seen, with_office }

with scenarios

test "a correction is resolved and then closed, and can be reopened after either" {
  with_office(o => {
    path = o.raise([1], 4, 6)
    for (step, outcome) in [
      ("close", "409 wrong_status"),
      ("reopen", "409 wrong_status"),
      ("resolve", "resolved"),
      ("resolve", "409 wrong_status"),
      ("reopen", "open"),
      ("resolve", "resolved"),
      ("close", "closed"),
      ("close", "409 wrong_status"),
      ("resolve", "409 wrong_status"),
      ("reopen", "open"),
      ("forget", "404 not_found"),
    ] {
      reply = o.step(path, step)
      expect outcome == if reply.status() == 200 { reply.text_at("status") } else { refusal(reply) }
    }
  })
}

test "an engraver only resolves, and only an engraver does" {
  with_office(o => {
    path = o.raise([1], 4, 6)
    for client in [o.proofreader, o.editor] {
      expect refusal(client.post("{path}/resolve", seen(2))) == "403 wrong_role"
    }

    _ = o.step(path, "resolve")
    for client in [o.engraver, o.editor] {
      expect refusal(client.post("{path}/close", seen(3))) == "403 wrong_role"
      expect refusal(client.post("{path}/reopen", seen(3))) == "403 wrong_role"
    }

    expect o.editor.get("{o.score}/corrections?status=open&status=resolved").int_at("items.size")
      == 1
    expect o.editor.get("{o.score}/corrections?status=closed").int_at("items.size") == 0
  })
}

test "nobody closes a second fix on the strength of the first" {
  with_office(o => {
    path = o.raise([1], 4, 6)
    first_fix = o.step(path, "resolve").int_at("revision")
    for step in ["reopen", "resolve"] { _ = o.step(path, step) }
    expect refusal(o.proofreader.post("{path}/close", seen(first_fix))) == "409 stale"
  })
}

test "nobody closes a correction whose bars were deleted after they looked" {
  with_office(o => {
    path = o.raise([1], 4, 6)
    expect o.step(path, "resolve").int_at("revision") == 3
    (at, count) = each((4, 3), (3, 2), (5, 1), (6, 5))
    expect o.edit_bars("delete", at, count).int_at("revision") == 4
    expect refusal(o.proofreader.post("{path}/close", seen(3))) == "409 stale"
    expect o.proofreader.post("{path}/close", seen(4)).text_at("status") == "closed"
  })
}

test "a correction that only moves, or loses bars before they look, doesn't outdate a step" {
  with_office(o => {
    path = o.raise([1], 4, 7)
    _ = o.step(path, "resolve")
    looked = o.edit_bars("delete", 7, 1).int_at("revision")
    for (kind, at) in [("delete", 7), ("delete", 3), ("insert", 4), ("delete", 4)] {
      expect o.edit_bars(kind, at, 1).status() == 200
    }

    expect o.proofreader.post("{path}/close", seen(looked)).text_at("status") == "closed"
  })
}

test "a close that races the deletion of its bars comes first, or is refused" {
  with_office(o => {
    path = o.raise([1], 4, 6)
    _ = o.step(path, "resolve")
    replies = simulate(only: [], () => tasks.map_index(2, i => if i == 0 {
      o.proofreader.post("{path}/close", seen(3))
    } else {
      o.engraver.post("{o.score}/bars/delete", bar_edit(4, 3, 3))
    }))

    expect replies[1].status() == 200
    if replies[1].int_at("revision") == 4 {
      expect refusal(replies[0]) == "409 stale"
    } else {
      expect replies[0].int_at("revision") == 4 and replies[0].int_at("deleted_bars") == 0
    }
  })
}

test "a closed correction is still at its music when it's reopened" {
  with_office(o => {
    path = o.raise([1], 4, 6)
    for step in ["resolve", "close"] { _ = o.step(path, step) }
    _ = o.edit_bars("insert", 1, 3)
    expect o.step(path, "reopen").json_at("bars") == `[{"first":7,"last":9}]`
  })
}

test "a part waits only for its own staves, and a release waits for all of them" {
  with_office(quartet, o => {
    path = o.raise([1, 2, 3, 4], 4, 6)
    expect o.step(path, "resolve", [3, 1]).int_at("revision") == 3
    expect o.latest("change.staves") == "[1,3]"
    expect o.step(path, "close").text_at("status") == "open"
    expect o.latest("change.staves") == "[1,3]"
    expect o.statuses(path) == "closed open closed open" and o.unclosed() == [0, 1, 1, 1]
    expect o.agree(1).int_at("revision") == 5
    for reply in [o.agree(3), o.agree(4), o.release()] {
      expect refusal(reply) == "409 unclosed_corrections"
    }

    for (query, count) in [
      ("part=3", 1),
      ("part=3&status=open", 1),
      ("staff=3&status=closed", 1),
      ("status=closed", 1),
      ("part=1&status=open", 0),
      ("part=1&staff=2", 0),
      ("status=resolved", 0),
    ] {
      expect o.editor.get("{o.score}/corrections?{query}").int_at("items.size") == count
    }

    kill()
    start([])
    expect o.step(path, "resolve").text_at("status") == "resolved"
    expect o.latest("change.staves") == "[2,4]"
    expect refusal(o.step(path, "resolve")) == "409 wrong_status"
    expect o.step(path, "close").text_at("status") == "closed"
    expect o.editor.get(o.score).int_at("parts.0.agreed.revision") == 5
    for part in 2..=4 { expect o.agree(part).status() == 200 }
    expect o.release().int_at("released.revision") == 11
  })
}

test "people who work on different staves don't get in each other's way" {
  with_office(quartet, o => {
    pat = hire(o.editor, "pat", "proofreader")
    path = o.raise([1, 2], 4, 6)
    _ = o.step(path, "resolve")
    expect o.step(path, "close", [1]).int_at("revision") == 4
    expect refusal(pat.post("{path}/close", seen(3))) == "409 stale"
    expect refusal(pat.post("{path}/reopen", seen(3, [1]))) == "409 stale"
    expect pat.post("{path}/close", seen(3, [2])).int_at("revision") == 5
    expect refusal(o.proofreader.post("{o.score}/parts/4/agree", seen(4))) == "409 stale"
    expect o.proofreader.post("{o.score}/parts/1/agree", seen(4)).int_at("revision") == 6

    for part in [2, 4] { _ = o.agree(part) }
    expect pat.post("{path}/reopen", seen(8, [2])).int_at("revision") == 9
    expect o.latest("canceled_agreements") == "[2,4]" and o.agreed() == [1]
    expect refusal(o.step(path, "resolve", [1, 2])) == "409 wrong_status"
    expect refusal(o.step(path, "resolve", [1, 3])) == "400 no_such_staff"
    expect refusal(o.engraver.post("{path}/close", seen(9, [2]))) == "403 wrong_role"
    expect o.revision() == 9 and o.statuses(path) == "closed open"
  })
}

test "a step on one staff is outdated by the raising or a lost bar, but not by an insertion" {
  with_office(quartet, o => {
    resolve = "{o.raise([1, 2], 4, 6)}/resolve"
    for staff in [1, 3] {
      expect refusal(o.engraver.post(resolve, seen(1, [staff]))) == "409 stale"
    }

    _ = o.edit_bars("insert", 5, 2)
    expect o.engraver.post(resolve, seen(2, [1])).json_at("bars")
      == `[{"first":4,"last":4},{"first":7,"last":8}]`
    expect o.edit_bars("delete", 4, 1).int_at("revision") == 5
    expect refusal(o.engraver.post(resolve, seen(4, [2]))) == "409 stale"
    shown = o.engraver.post(resolve, seen(5, [2]))
    expect shown.int_at("revision") == 6 and shown.text_at("status") == "resolved"
    expect shown.json_at("bars") == `[{"first":6,"last":7}]` and shown.int_at("deleted_bars") == 1
  })
}

test "of steps that race, one wins on each staff" {
  with_office(quartet, o => {
    path = o.raise([1, 2, 3], 4, 6)
    _ = o.step(path, "resolve")
    replies = simulate(only: [], () => tasks.map_index(3, i => match i {
      0 => o.proofreader.post("{path}/close", seen(3, [1]))
      1 => o.proofreader.post("{path}/close", seen(3, [2, 3]))
      else => o.proofreader.post("{path}/reopen", seen(3, [3]))
    }))

    expect replies[0].status() == 200 and o.revision() == 5
    if replies[1].status() == 200 {
      expect refusal(replies[2]) == "409 stale" and o.statuses(path) == "closed closed closed"
    } else {
      expect refusal(replies[1]) == "409 stale" and o.statuses(path) == "closed resolved open"
    }
  })
}
