// Helpers for tests that run the real server on a simulated network, disk and clock.
import json
import server/scenarios { Reply, TestClient, anonymous, as_user }
import ./main

pub fn with_server(scene: fn()) {
  scenarios.run(main.main, settings: ["ADMIN_NAME=ada", "ADMIN_PASSWORD=ada password"], scene)
}

// Someone's password in these tests, unless a test gives them another.
pub fn password_of(name: Str) -> Text { "{name} password" }

pub fn log_in(name: Str, password: Str? = none) -> Reply {
  body = json.object().put("name", name).put("password", password else password_of(name))
  anonymous().post("/login", body.finish())
}

pub fn signed_in(name: Str) -> TestClient { as_user(name).with_login(log_in(name)) }

pub fn invite(admin: TestClient, name: Str, role: Str) -> Reply {
  admin.post("/people", json.object().put("name", name).put("role", role).finish())
}

pub fn join(name: Str, code: Str) -> Reply {
  anonymous()
    .post("/join", json.object().put("code", code).put("password", password_of(name)).finish())
}

// Invites someone, who then joins and signs in.
pub fn hire(admin: TestClient, name: Str, role: Str) -> TestClient {
  expect join(name, invite(admin, name, role).text_at("code")).status() == 204
  signed_in(name)
}

// Dismisses someone who has joined, or has only been invited.
pub fn dismiss(admin: TestClient, name: Str) {
  expect admin.delete(person_path(admin, name)).status() == 204
}

pub fn person_path(reader: TestClient, name: Str) -> Text {
  shown = reader.get("/people")
  for at in 0..shown.int_at("people.size") {
    if shown.text_at("people.{at}.name") == name {
      return "/people/{shown.text_at("people.{at}.id")}"
    }
  }

  panic("nobody has that name")
}

// Ten bars. The two flutes share staff 1, and the piano has staves 2 and 3.
pub const trio =
  `{"title":"Trio","bars":10,"staves":["Flutes","Piano, right hand","Piano, left hand"],`
    + `"parts":[{"name":"Flute 1","staves":[1]},{"name":"Flute 2","staves":[1]},`
    + `{"name":"Piano","staves":[2,3]}]}`

pub const air =
  `{"title":"Air","bars":32,"staves":["Flute"],"parts":[{"name":"Flute","staves":[1]}]}`

// The winds' part shares its staves with the flute's and the oboe's.
pub const quartet =
  `{"title":"Quartet","bars":32,"staves":["Flute","Oboe","Right hand","Left hand"],`
    + `"parts":[{"name":"Flute","staves":[1]},{"name":"Oboe","staves":[2]},`
    + `{"name":"Piano","staves":[3,4]},{"name":"Winds","staves":[1,2]}]}`

pub const duet = `{"title":"Duet","bars":8,"staves":["Flute","Oboe"],`
  + `"parts":[{"name":"Flute","staves":[1]},{"name":"Oboe","staves":[2]}]}`

// One person in each role, and the path of a new score.
pub data Office { editor: TestClient, proofreader: TestClient, engraver: TestClient, score: Text }

pub fn with_office(outline: Str = trio, scene: fn(Office)) {
  with_server(() => {
    editor = signed_in("ada")
    scene(Office {
      editor,
      proofreader: hire(editor, "pia", "proofreader"),
      engraver: hire(editor, "eno", "engraver"),
      score: "/scores/{editor.post("/scores", outline).text_at("id")}",
    })
  })
}

// A refusal's status and code, as in "409 stale".
pub fn refusal(reply: Reply) -> Text { "{reply.status()} {reply.text_at("error")}" }

// The body of a raising. A single staff is sent as `staff`, unless it's wanted `as_list`.
pub fn finding(
  staves: List<Int>,
  first_bar: Int,
  last_bar: Int,
  revision: Int = 1,
  as_list: Bool = false,
) -> Text {
  body = json.object()
    .put("revision", revision)
    .put("first_bar", first_bar)
    .put("last_bar", last_bar)
    .put("text", "F should be F sharp")
  if staves is [staff] and not as_list { return body.put("staff", staff).finish() }
  body.put("staves", staves).finish()
}

pub fn Office.revision(self) -> Int { @editor.get(@score).int_at("revision") }

// Has the proofreader raise a correction, and returns its path.
pub fn Office.raise(self, staves: List<Int>, first_bar: Int, last_bar: Int) -> Text {
  reply =
    @proofreader.post("{@score}/corrections", finding(staves, first_bar, last_bar, @revision()))
  "{@score}/corrections/{reply.text_at("id")}"
}

pub fn bar_edit(at: Int, count: Int, revision: Int) -> Text {
  json.object().put("revision", revision).put("at", at).put("count", count).finish()
}

// Has the engraver "insert" or "delete" bars.
pub fn Office.edit_bars(self, kind: Str, at: Int, count: Int) -> Reply {
  @engraver.post("{@score}/bars/{kind}", bar_edit(at, count, @revision()))
}

// A body that says which revision its sender has seen, and perhaps which staves it's for.
pub fn seen(revision: Int, staves: List<Int>? = none) -> Text {
  body = json.object().put("revision", revision)
  if staves is some(named) { body.put("staves", named).finish() } else { body.finish() }
}

// Has the right person "resolve", "close" or "reopen" the correction at this path.
pub fn Office.step(self, correction: Str, step: Str, staves: List<Int>? = none) -> Reply {
  client = if step == "resolve" { @engraver } else { @proofreader }
  client.post("{correction}/{step}", seen(@revision(), staves))
}

pub fn Office.extend(self, correction: Str, staves: List<Int>) -> Reply {
  @proofreader.post("{correction}/extend", seen(@revision(), staves))
}

// The status of each of a correction's staves, as in "closed open".
pub fn Office.statuses(self, correction: Str) -> Text {
  shown = @editor.get(correction)
  List.filled_by(shown.int_at("staves.size"), at => shown.text_at("staves.{at}.status")).join(" ")
}

pub fn Office.agree(self, part: Int) -> Reply {
  @proofreader.post("{@score}/parts/{part}/agree", seen(@revision()))
}

// The numbers of the parts that are agreed.
pub fn Office.agreed(self) -> List<Int> {
  shown = @editor.get(@score)
  numbers = List.filled_by(shown.int_at("parts.size"), at => at + 1)
  numbers.filter(part => shown.json_at("parts.{part - 1}.agreed") != "null")
}

// Each part's `unclosed_corrections`.
pub fn Office.unclosed(self) -> List<Int> {
  shown = @editor.get(@score)
  List.filled_by(shown.int_at("parts.size"), at => shown.int_at("parts.{at}.unclosed_corrections"))
}

// A field of the latest event, as JSON.
pub fn Office.latest(self, field: Str) -> Text {
  @editor.get("{@score}/history").json_at("items.{@revision() - 1}.{field}")
}

pub fn Office.release_at(self, revision: Int) -> Reply {
  @editor.post("{@score}/release", seen(revision))
}

pub fn Office.release(self) -> Reply { @release_at(@revision()) }
