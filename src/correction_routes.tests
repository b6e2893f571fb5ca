import server/scenarios { anonymous }
import ./office { duet, refusal, seen, trio, with_office }

with scenarios

test "corrections are listed by score, part and staff" {
  with_office(o => {
    for staff in [1, 2, 3, 3] { _ = o.raise([staff], 1, 1) }
    for (query, count) in [
      ("", 4),
      ("part=2", 1),
      ("part=3", 3),
      ("staff=3", 2),
      ("part=1&staff=3", 0),
    ] {
      expect o.editor.get("{o.score}/corrections?{query}").int_at("items.size") == count
    }

    expect o.editor.get("{o.score}/corrections?part=4").status() == 404
    other = "/scores/{o.editor.post("/scores", trio).text_at("id")}"
    expect o.editor.get("{other}/corrections").int_at("items.size") == 0
    expect o.editor.get(o.raise([1], 1, 1).replace(o.score, other)).status() == 404
  })
}

// A field of each item on a page.
fn numbers_at(page: scenarios.Reply, field: Str) -> List<Int> {
  List.filled_by(page.int_at("items.size"), at => page.int_at("items.{at}.{field}"))
}

test "corrections and events come 50 to a page, and a filter carries on to the next" {
  with_office(duet, o => {
    for revision in 2..=52 {
      _ = o.raise([if revision is 2 | 27 | 52 { 2 } else { 1 }], 1, 1)
    }

    pages: List<(Text, Text, List<Int>, List<Int>)> = [
      ("corrections?", "raised.revision", List.filled_by(50, at => at + 2), [52]),
      ("history?", "revision", List.filled_by(50, at => at + 1), [51, 52]),
      ("corrections?staff=2&limit=2", "raised.revision", [2, 27], [52]),
    ]
    for (list, field, on_first, on_second) in pages {
      first = o.editor.get("{o.score}/{list}")
      second = o.editor.get("{o.score}/{list}&from={first.text_at("next")}")
      expect numbers_at(first, field) == on_first and numbers_at(second, field) == on_second
      expect second.json_at("next") == "null"
    }
  })
}

test "a list leaves out an empty filter, and refuses a bad one" {
  with_office(duet, o => {
    _ = o.raise([1], 4, 6)
    list = "{o.score}/corrections"
    expect o.editor.get("{list}?staff=&part=").int_at("items.size") == 1
    for (target, outcome) in [
      ("{list}?staff=3", "400 no_such_staff"),
      ("{list}?part=3", "404 not_found"),
      ("{list}?limit=0", "400 bad_request"),
      ("{list}?limit=201", "400 bad_request"),
      ("{list}?staff=1&staff=2", "400 bad_request"),
      ("/scores/none/corrections", "404 not_found"),
      ("/scores/none/corrections?x=1", "400 unknown_name"),
    ] {
      expect refusal(o.editor.get(target)) == outcome
    }
  })
}

test "a list refuses a misspelled filter, and names it" {
  with_office(duet, o => {
    path = o.raise([1], 4, 6)
    list = "{o.score}/corrections"
    for (target, field) in [
      ("{list}?staves=2", "staves"),
      ("{list}?staff=1&bar=1", "bar"),
      ("{list}?Part=2", "Part"),
      ("{list}?x", "x"),
      ("/scores?status=released", "status"),
      ("{o.score}/history?part=2", "part"),
      ("{path}/history?staff=1", "staff"),
    ] {
      reply = o.editor.get(target)
      expect reply.status() == 400
      expect reply.text_at("error") == "unknown_name" and reply.text_at("field") == field
      expect anonymous().get(target).status() == 401
    }

    expect o.editor.get("{list}?staff=2").int_at("items.size") == 0
    listed = o.editor.get("{list}?part=1&status=open&status=resolved&from=&limit=5")
    expect listed.int_at("items.size") == 1 and path.ends_with(listed.text_at("items.0.id"))
  })
}

test "a correction can't be reached through another score" {
  with_office(o => {
    path = o.raise([1], 4, 6)
    other = "/scores/{o.editor.post("/scores", trio).text_at("id")}"
    astray = path.replace(o.score, other)
    expect refusal(o.engraver.post("{astray}/resolve", seen(1))) == "404 not_found"
    expect refusal(o.engraver.get("{astray}/history")) == "404 not_found"
  })
}
