import server/scenarios
import ./office { duet, trio, with_office }

with scenarios

test "a score's history begins with who created it" {
  with_office(o => {
    _ = o.editor.post("/scores", trio)
    events = o.engraver.get("{o.score}/history")
    expect events.int_at("items.size") == 1 and events.int_at("items.0.revision") == 1
    expect events.text_at("items.0.by") == "ada"
      and events.text_at("items.0.change.type") == "created"
    expect o.engraver.get("/scores/other/history").status() == 404
  })
}

test "a correction's history has its own steps, with their notes" {
  with_office(o => {
    path = o.raise([1], 4, 6)
    _ = o.raise([1], 4, 6)
    _ = o.engraver.post("{path}/resolve", `{"revision":2,"note":"Sharpened"}`)
    events = o.editor.get("{path}/history")
    expect events.int_at("items.size") == 2 and events.text_at("items.1.by") == "eno"
    expect events.text_at("items.1.change.type") == "resolved"
    expect events.text_at("items.1.change.note") == "Sharpened"
  })
}

test "each kind of event has its own fields" {
  with_office(duet, o => {
    path = o.raise([1], 4, 6)
    _ = o.engraver.post("{path}/resolve", `{"revision":2,"note":"Sharpened"}`)
    _ = o.step(path, "reopen")
    _ = o.extend(path, [2])
    for step in ["resolve", "close"] { _ = o.step(path, step) }
    for kind in ["insert", "delete"] { _ = o.edit_bars(kind, 2, 2) }
    for part in [1, 2] { _ = o.agree(part) }
    _ = o.release()

    (events, id) = (o.editor.get("{o.score}/history"), o.editor.get(path).text_at("id"))
    for at, change in [
      `{"type":"created","bars":8}`,
      `{"type":"raised","correction":"ID","staff":1,"bars":{"first":4,"last":6}}`,
      `{"type":"resolved","correction":"ID","note":"Sharpened"}`,
      `{"type":"reopened","correction":"ID"}`,
      `{"type":"extended","correction":"ID","staves":[2]}`,
      `{"type":"resolved","correction":"ID","staves":[1,2]}`,
      `{"type":"closed","correction":"ID","staves":[1,2]}`,
      `{"type":"bars_inserted","first":2,"last":3}`,
      `{"type":"bars_deleted","first":2,"last":3}`,
      `{"type":"agreed","part":1}`,
      `{"type":"agreed","part":2}`,
      `{"type":"released"}`,
    ] {
      expect events.json_at("items.{at}.change").replace(id, "ID") == change
    }
  })
}
