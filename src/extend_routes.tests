import tasks
import server/scenarios { kill, start }
import ./office { hire, quartet, refusal, seen, with_office }

with scenarios

test "a proofreader extends a correction, which keeps its text, its bars and who raised it" {
  with_office(quartet, o => {
    pat = hire(o.editor, "pat", "proofreader")
    path = o.raise([2], 4, 6)
    raised = o.editor.get(path)
    id = raised.text_at("id")
    shown = pat.post("{path}/extend", `{"revision":2,"staves":[4,1],"note":"Here too"}`)
    expect shown.status() == 200 and shown.int_at("revision") == 3 and shown.int_at("staff") == 1
    expect shown.json_at("staves")
      == `[{"staff":1,"status":"open"},{"staff":2,"status":"open"},{"staff":4,"status":"open"}]`
    for field in ["id", "text", "bars", "original_bars", "raised"] {
      expect shown.json_at(field) == raised.json_at(field)
    }

    expect shown.text_at("raised.by") == "pia" and shown.int_at("raised.revision") == 2
    expect o.latest("by") == `"pat"`
    expect o.latest("change").replace(id, "ID")
      == `{"type":"extended","correction":"ID","staves":[1,4],"note":"Here too"}`
    expect o.editor.get("{o.score}/history").json_at("items.1.change").replace(id, "ID")
      == `{"type":"raised","correction":"ID","staff":2,"bars":{"first":4,"last":6}}`
    expect o.unclosed() == [1, 1, 1, 1]
  })
}

test "a closed correction is extended, and only its new staves are left to do" {
  with_office(quartet, o => {
    path = o.raise([1], 4, 6)
    for step in ["resolve", "close"] { _ = o.step(path, step) }
    _ = o.agree(1)
    shown = o.extend(path, [3, 4])
    expect shown.int_at("revision") == 6 and shown.text_at("status") == "open"
    expect o.statuses(path) == "closed open open" and o.unclosed() == [0, 0, 1, 0]
    expect o.editor.get("{o.score}/corrections?part=3&status=open").int_at("items.size") == 1
    expect o.editor.get("{o.score}/corrections?part=1&status=open").int_at("items.size") == 0

    kill()
    start([])
    for step in ["resolve", "close"] {
      _ = o.step(path, step)
      expect o.latest("change.staves") == "[3,4]"
    }

    events = o.editor.get("{path}/history")
    expect List.filled_by(events.int_at("items.size"), at => events.int_at("items.{at}.revision"))
      == [2, 3, 4, 6, 7, 8]
    for at in [1, 2] {
      expect not events.json_at("items.{at}.change").contains("staves")
    }

    for part in 2..=4 { expect o.agree(part).status() == 200 }
    expect o.release().int_at("released.revision") == 12
  })
}

test "an extension needs a proofreader and new staves of the score, or it adds none" {
  with_office(quartet, o => {
    path = o.raise([1, 2], 4, 6)
    for body in [
      seen(2),
      `{"revision":2,"staves":null}`,
      seen(2, []),
      seen(2, [3, 3]),
      seen(2, [3, 201]),
    ] {
      for client in [o.proofreader, o.engraver] {
        expect refusal(client.post("{path}/extend", body)) == "400 bad_request"
      }
    }

    expect refusal(o.extend(path, [2, 5])) == "400 no_such_staff"
    expect refusal(o.extend(path, [3, 2])) == "409 already_on_staff"
    expect refusal(o.proofreader.post("{path}/extend", seen(1, [2, 5]))) == "409 stale"
    for client in [o.engraver, o.editor] {
      expect refusal(client.post("{path}/extend", seen(2, [3]))) == "403 wrong_role"
    }

    expect o.revision() == 2
    expect o.editor.get(path).json_at("staves")
      == `[{"staff":1,"status":"open"},{"staff":2,"status":"open"}]`
  })
}

test "an extension is outdated only by the raising or a lost bar" {
  with_office(quartet, o => {
    pat = hire(o.editor, "pat", "proofreader")
    path = o.raise([1], 4, 6)
    _ = o.step(path, "resolve")
    _ = o.edit_bars("insert", 5, 2)
    expect refusal(pat.post("{path}/extend", seen(1, [2]))) == "409 stale"
    expect pat.post("{path}/extend", seen(2, [2])).int_at("revision") == 5
    expect o.latest("change.staves") == "[2]"
    expect o.proofreader.post("{path}/extend", seen(2, [3])).json_at("bars")
      == `[{"first":4,"last":4},{"first":7,"last":8}]`
    expect o.statuses(path) == "resolved open open"

    expect o.edit_bars("delete", 4, 5).int_at("revision") == 7
    expect refusal(o.proofreader.post("{path}/extend", seen(6, [4]))) == "409 stale"
    shown = o.proofreader.post("{path}/extend", seen(7, [4]))
    expect shown.int_at("revision") == 8 and shown.int_at("staves.size") == 4
    expect shown.json_at("bars") == "[]" and shown.int_at("deleted_bars") == 3
  })
}

test "an extension touches the parts that have an added staff, and no others" {
  with_office(quartet, o => {
    path = o.raise([2], 4, 6)
    for step in ["resolve", "close"] { _ = o.step(path, step) }
    for part in [1, 3, 4] { _ = o.agree(part) }
    expect o.extend(path, [1]).int_at("revision") == 8
    expect o.latest("canceled_agreements") == "[1,4]" and o.agreed() == [3]

    for step in ["resolve", "close"] { _ = o.step(path, step) }
    expect refusal(o.proofreader.post("{o.score}/parts/4/agree", seen(7))) == "409 stale"
    expect o.proofreader.post("{o.score}/parts/2/agree", seen(7)).status() == 200
    for part in [1, 4] { _ = o.agree(part) }
    _ = o.release()
    expect refusal(o.extend(path, [3])) == "409 released"
  })
}

test "an extension outdates a step, unless that names only staves that were there before" {
  with_office(quartet, o => {
    path = o.raise([2], 4, 6)
    _ = o.extend(path, [1])
    for body in [seen(2), seen(2, [1]), seen(2, [1, 2])] {
      expect refusal(o.engraver.post("{path}/resolve", body)) == "409 stale"
    }

    expect o.engraver.post("{path}/resolve", seen(2, [2])).int_at("revision") == 4
    expect o.latest("change.staves") == "[2]" and o.statuses(path) == "open resolved"
    _ = o.extend(path, [3])
    expect refusal(o.proofreader.post("{path}/close", seen(4))) == "409 stale"
  })
}

test "of extensions that race, one wins each staff" {
  with_office(quartet, o => {
    path = o.raise([2], 4, 6)
    lists: List<List<Int>> = [[1], [3, 4], [4]]
    replies = simulate(only: [], () => tasks.map_index(3, i => {
      o.proofreader.post("{path}/extend", seen(2, lists[i]))
    }))

    expect replies[0].status() == 200 and o.revision() == 4
    (loser, staff_count) = if replies[1].status() == 200 { (2, 4) } else { (1, 3) }
    expect refusal(replies[loser]) == "409 already_on_staff"
    expect o.editor.get(path).int_at("staves.size") == staff_count
  })
}
