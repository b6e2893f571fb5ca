import server/scenarios { anonymous, kill, start }
import ./office { refusal, trio, with_office }

with scenarios

test "an editor's score is kept, and all of the staff can read it" {
  with_office(o => {
    kill()
    start([])
    shown = o.engraver.get(o.score)
    expect shown.text_at("title") == "Trio" and shown.int_at("bars") == 10
    expect shown.json_at("staves.2") == `{"number":3,"name":"Piano, left hand"}`
    expect shown.json_at("parts.2.staves") == "[2,3]"
    expect anonymous().get(o.score).status() == 401
    expect o.engraver.get("/scores/other").status() == 404
  })
}

test "only an editor creates a score" {
  with_office(o => {
    expect refusal(o.proofreader.post("/scores", trio)) == "403 wrong_role"
    expect refusal(o.engraver.post("/scores", trio)) == "403 wrong_role"
  })
}

test "an outline has to make sense" {
  with_office(o => {
    for staves in ["[]", "[2]", "[2,3,4]", "[2,3,3]"] {
      expect refusal(o.editor.post("/scores", trio.replace("[2,3]", staves))) == "400 bad_parts"
    }

    for bad in [
      trio.replace("10", "0"),
      trio.replace("10", "10001"),
      trio.replace("Trio", " "),
      `{"title":"Silence","bars":1,"staves":[],"parts":[]}`,
    ] {
      expect o.editor.post("/scores", bad).status() == 400
    }
  })
}

data SentPart is Json { name: Text, staves: List<Int> }

fn outline(title: Str, staff_count: Size, part_count: Size) -> Text {
  every_staff = List.filled_by(min(staff_count, 200), at => at + 1)
  json.object()
    .put("title", title)
    .put("bars", 8)
    .put("staves", List.filled_by(staff_count, at => "Staff {at + 1}"))
    .put("parts", List.filled(part_count, SentPart { name: "Tutti", staves: every_staff }))
    .finish()
}

test "a score has up to 200 staves, 200 parts and 200 characters in its title" {
  with_office(o => {
    for bad in [outline("é".repeat(201), 2, 2), outline("Air", 201, 2), outline("Air", 2, 201)] {
      expect refusal(o.editor.post("/scores", bad)) == "400 bad_request"
    }

    expect o.editor.post("/scores", outline("é".repeat(200), 200, 200)).status() == 201
  })
}

test "scores are listed in pages, oldest first" {
  with_office(o => {
    _ = o.editor.post("/scores", trio.replace("Trio", "Encore"))
    first = o.proofreader.get("/scores?limit=1")
    second = o.proofreader.get("/scores?limit=1&from={first.text_at("next")}")
    expect first.text_at("items.0.title") == "Trio" and second.text_at("items.0.title") == "Encore"
    expect second.json_at("next") == "null"
  })
}
