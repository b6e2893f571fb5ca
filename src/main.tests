// Tests of the whole service: who can reach it, odd requests, and crashes.
import json
import tasks
import server/access_test { Customer }
import server/request_search
import server/scenarios { Reply, anonymous, as_user, served_routes }
import ./office {
  Office, bar_edit, finding, hire, refusal, seen, signed_in, trio, with_office, with_server,
}

with scenarios

// Everyone here works for one publisher, so a "customer" is just a team with two scores. One is
// taken through every step to its release, and the other is left with work in each state.
fn set_up_team(name: Str) -> Customer {
  admin = signed_in("ada")
  editor = hire(admin, "{name}-editor", "editor")
  proofreader = hire(admin, "{name}-proofreader", "proofreader")
  engraver = hire(admin, "{name}-engraver", "engraver")
  for is_finished in [true, false] {
    id = editor.post("/scores", trio.replace("Trio", "Trio for {name}")).text_at("id")
    o = Office { editor, proofreader, engraver, score: "/scores/{id}" }
    path = o.raise([2], 4, 6)
    _ = o.extend(path, [1])
    for kind in ["insert", "delete"] { _ = o.edit_bars(kind, 5, 1) }
    for step in ["resolve", "reopen", "resolve", "close"] { _ = o.step(path, step) }
    for part in 1..=3 { _ = o.agree(part) }
    if is_finished { _ = o.release() } else { _ = o.raise([1], 1, 1) }
  }

  password = office.password_of("{name}-editor")
  renewed = editor.post(
    "/me/password",
    json.object().put("old_password", password).put("password", password).finish(),
  )
  Customer {
    people: [as_user("{name}-editor").with_login(renewed), proofreader, engraver],
    staff: [admin],
    staff_only: ["POST /people", "DELETE /people/:id"],
    refused: [
      (
        engraver,
        "POST /scores/* except /scores/:id/bars/* /scores/:id/corrections/:correction_id/:step",
      ),
      (proofreader, "POST /scores /scores/:id/bars/* /scores/:id/release"),
      (editor, "POST /scores/* except /scores /scores/:id/release"),
    ],
  }
}

test "no route lets in a stranger, or someone in the wrong role" {
  set_time_limit(5m)
  access_test.run(with_server, set_up_team, [:shared("/*")])
}

// This sends thousands of generated requests, and fails if one panics or gets a 500.
test "no sequence of requests breaks a rule" (seed: request_search.Seed) {
  set_time_limit(5m)
  request_search.run(with_server, seed, set_up_team)
}

// The query parameters that README.md gives a list, each with a good value.
fn parameters_of(route: Str) -> Map<Text, Text> {
  var taken: Map<Text, Text> = Map.of_pairs([("from", ""), ("limit", "5")])
  if route == "/scores/:id/corrections" {
    for (name, value) in [("part", "1"), ("staff", "1"), ("status", "open")] { taken[name] = value }
  }

  taken
}

// This goes by the server's own routes, so that it covers a list that's added later.
fn expect_no_list_ignores(name: Str) {
  with_office(o => {
    correction = o.raise([1], 4, 6)
    var lists = 0
    for (method, route) in served_routes() {
      if method != "GET" { continue }
      path = route
        .replace("/scores/:id/corrections/:correction_id", correction)
        .replace("/scores/:id", o.score)
      plain = o.editor.get(path)
      expect plain.status() == 200
      sent = name.percent_encode()
      if not plain.body.starts_with(`{"items":`) {
        expect o.editor.get("{path}?{sent}=1").body == plain.body
        continue
      }

      lists += 1
      if parameters_of(route).get(name) is some(value) {
        expect o.editor.get("{path}?{sent}={value}&").body == plain.body
        continue
      }

      for query in [sent, "{sent}=", "limit=5&{sent}=1", "{sent}=1&from=", "limit=0&{sent}=1"] {
        if query == "" { continue }
        reply = o.editor.get("{path}?{query}")
        expect refusal(reply) == "400 unknown_name"
        if name != "" { expect reply.text_at("field") == name }
        expect anonymous().get("{path}?{query}").status() == 401
      }
    }

    expect lists >= 4
  })
}

test "every list refuses the query parameters that it doesn't take, and nothing else does" {
  expect_no_list_ignores(
    each("from", "limit", "part", "staff", "status", "id", "Limit", "limit ", "status[]", "é", "")
  )
}

test "no list ignores a query parameter, whatever its name" (name: Text) {
  expect_no_list_ignores(name)
}

fn insert_bars(o: Office) -> Reply {
  o.engraver.with_header("idempotency-key", "bars").post("{o.score}/bars/insert", bar_edit(5, 2, 3))
}

// This runs many times, with a crash, a power loss, a full disk or a failed sync at each write.
test "whatever fails, an insertion is saved whole or not at all, and a retry doesn't repeat it" {
  with_office(o => {
    path = o.raise([1], 4, 6)
    _ = o.agree(3)
    reply = simulate(() => insert_bars(o))
    is_saved = o.editor.get(o.score).int_at("bars") == 12
    if reply.end is :status(200) { expect is_saved }
    expect o.agreed().is_empty() == is_saved
    expect o.editor.get("{o.score}/history").int_at("items.size") == if is_saved { 4 } else { 3 }

    expect insert_bars(o).int_at("bars") == 12
    expect o.editor.get(path).json_at("bars") == `[{"first":4,"last":4},{"first":7,"last":8}]`
  })
}

fn raise_once(o: Office, staff: Int) -> Reply {
  o.proofreader.with_header("idempotency-key", "staff-{staff}")
    .post("{o.score}/corrections", finding([staff], 1, 1))
}

test "whatever fails, corrections that are raised together are each kept once" {
  with_office(o => {
    replies = simulate(() => tasks.map_index(3, i => raise_once(o, i + 1)))
    saved = o.editor.get("{o.score}/corrections")
    for reply in replies {
      if reply.end is :status(201) { expect saved.contains(reply.text_at("id")) }
    }

    expect tasks.map_index(3, i => raise_once(o, i + 1)).all(reply => reply.status() == 201)
    expect o.editor.get("{o.score}/corrections").int_at("items.size") == 3 and o.revision() == 4
  })
}

fn reopen_once(o: Office, path: Str) -> Reply {
  o.proofreader.with_header("idempotency-key", "reopen").post("{path}/reopen", seen(5, [1, 3]))
}

test "whatever fails, all of a step's staves take it, or none does" {
  with_office(o => {
    path = o.raise([1, 2, 3], 4, 6)
    for step in ["resolve", "close"] { _ = o.step(path, step) }
    _ = o.agree(3)
    reply = simulate(() => reopen_once(o, path))
    is_saved = o.revision() == 6
    if reply.end is :status(200) { expect is_saved }
    expect o.statuses(path) == if is_saved { "open closed open" } else { "closed closed closed" }
    expect o.agreed().is_empty() == is_saved

    expect reopen_once(o, path).int_at("revision") == 6 and o.unclosed() == [1, 1, 1]
  })
}

fn extend_once(o: Office, path: Str) -> Reply {
  o.proofreader.with_header("idempotency-key", "extend").post("{path}/extend", seen(2, [1, 3]))
}

test "whatever fails, all of an extension's staves are added, or none is" {
  with_office(o => {
    path = o.raise([2], 4, 6)
    _ = o.step(path, "resolve")
    _ = o.agree(1)
    reply = simulate(() => extend_once(o, path))
    is_saved = o.revision() == 5
    if reply.end is :status(200) { expect is_saved }
    expect o.statuses(path) == if is_saved { "open resolved open" } else { "resolved" }
    expect o.agreed().is_empty() == is_saved

    expect extend_once(o, path).int_at("revision") == 5 and o.unclosed() == [1, 1, 1]
  })
}
