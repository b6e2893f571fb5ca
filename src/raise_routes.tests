import server/scenarios
import ./office { duet, finding, quartet, refusal, with_office }

with scenarios

test "a proofreader pins a correction to a staff and a range of bars" {
  with_office(o => {
    shown = o.engraver.get(o.raise([2], 4, 6))
    expect shown.text_at("status") == "open" and shown.int_at("staff") == 2
    expect shown.json_at("staves") == `[{"staff":2,"status":"open"}]`
    expect shown.json_at("bars") == `[{"first":4,"last":6}]` and shown.int_at("deleted_bars") == 0
    expect shown.text_at("text") == "F should be F sharp" and shown.text_at("raised.by") == "pia"
    expect o.editor.get("{o.score}/history").text_at("items.1.change.correction")
      == shown.text_at("id")
  })
}

test "a correction needs a proofreader, and a place that's in the score" {
  with_office(o => {
    path = "{o.score}/corrections"
    expect refusal(o.engraver.post(path, finding([1], 1, 1))) == "403 wrong_role"
    expect refusal(o.editor.post(path, finding([1], 1, 1))) == "403 wrong_role"
    expect refusal(o.proofreader.post(path, finding([4], 1, 1))) == "400 no_such_staff"
    expect refusal(o.proofreader.post(path, finding([1], 10, 11))) == "400 no_such_bars"
    expect refusal(o.proofreader.post(path, finding([1], 5, 4))) == "400 no_such_bars"
    expect o.proofreader.post(path, finding([1], 0, 4)).status() == 400
    expect o.proofreader.post("/scores/other/corrections", finding([1], 1, 1)).status() == 404
    expect o.editor.get(o.score).int_at("revision") == 1
  })
}

test "a correction's text and a step's note have 1 to 4,000 characters" {
  with_office(duet, o => {
    (list, body) = ("{o.score}/corrections", finding([1], 4, 6))
    for text in [" ", "é".repeat(4_001)] {
      reply = o.proofreader.post(list, body.replace("F should be F sharp", text))
      expect refusal(reply) == "400 bad_request" and reply.text_at("field") == "text"
    }

    raised = o.proofreader.post(list, body.replace("F should be F sharp", "é".repeat(4_000)))
    expect raised.status() == 201
    for note in ["", "é".repeat(4_001)] {
      noted = json.object().put("revision", 2).put("note", note).finish()
      reply = o.engraver.post("{list}/{raised.text_at("id")}/resolve", noted)
      expect refusal(reply) == "400 bad_request" and reply.text_at("field") == "note"
    }

    expect o.revision() == 2
  })
}

test "bars that are the wrong way round are refused for that" {
  with_office(duet, o => {
    path = "{o.score}/corrections"
    for (first, last, reason) in [
      (6, 4, "first_bar is after last_bar"),
      (10, 9, "first_bar is after last_bar"),
      (4, 9, "the score's bars run from 1 to 8"),
    ] {
      reply = o.proofreader.post(path, finding([1], first, last))
      expect refusal(reply) == "400 no_such_bars" and reply.text_at("message") == reason
    }

    expect refusal(o.engraver.post(path, finding([1], 6, 4))) == "403 wrong_role"
    expect refusal(o.proofreader.post(path, finding([1], 6, 4, 2))) == "400 no_such_revision"
    expect refusal(o.proofreader.post(path, finding([3], 6, 4))) == "400 no_such_staff"
    expect o.revision() == 1
  })
}

test "one correction is raised on several staves, and touches each part that has one" {
  with_office(quartet, o => {
    for part in 1..=4 { _ = o.agree(part) }
    raised = o.proofreader.post("{o.score}/corrections", finding([4, 1, 3], 4, 6, 5))
    expect raised.status() == 201 and raised.int_at("revision") == 6
    expect raised.int_at("staff") == 1 and raised.text_at("status") == "open"
    expect raised.json_at("staves")
      == `[{"staff":1,"status":"open"},{"staff":3,"status":"open"},{"staff":4,"status":"open"}]`
    expect o.latest("change").replace(raised.text_at("id"), "ID")
      == `{"type":"raised","correction":"ID","staff":1,"staves":[1,3,4],`
        + `"bars":{"first":4,"last":6}}`
    expect o.latest("canceled_agreements") == "[1,3,4]"
    expect o.unclosed() == [1, 0, 1, 1] and o.agreed() == [2]

    _ = o.raise([1], 1, 1)
    expect o.unclosed() == [2, 0, 1, 2]
  })
}

test "a raising has either a staff, or a list of different staves that are in the score" {
  with_office(quartet, o => {
    path = "{o.score}/corrections"
    rest = `"revision":1,"first_bar":4,"last_bar":6,"text":"Slower"}`
    for place in [
      "",
      `"staves":[],`,
      `"staves":[2,2],`,
      `"staves":[2,1,2],`,
      `"staves":[0],`,
      `"staves":[1,201],`,
      `"staff":2,"staves":[2],`,
      `"staff":null,"staves":null,`,
    ] {
      for client in [o.proofreader, o.engraver] {
        expect refusal(client.post(path, `{` + place + rest)) == "400 bad_request"
      }
    }

    expect refusal(o.proofreader.post(path, finding([1, 5], 4, 6))) == "400 no_such_staff"
    expect o.revision() == 1
    expect o.proofreader.post(path, `{"staff":null,"staves":[2],` + rest).status() == 201
  })
}

test "a list of one staff is the same as that staff" {
  with_office(quartet, o => {
    raised = o.proofreader.post("{o.score}/corrections", finding([2], 4, 6, as_list: true))
    id = raised.text_at("id")
    path = "{o.score}/corrections/{id}"
    expect o.latest("change").replace(id, "ID")
      == `{"type":"raised","correction":"ID","staff":2,"bars":{"first":4,"last":6}}`
    expect refusal(o.step(path, "resolve", [])) == "400 bad_request"
    expect refusal(o.step(path, "resolve", [2, 2])) == "400 bad_request"
    expect o.step(path, "resolve", [2]).int_at("revision") == 3
    expect o.latest("change").replace(id, "ID") == `{"type":"resolved","correction":"ID"}`
  })
}
