// Compares the server with the same job done on paper. There a correction is a pencil mark on each
// of its bars, so it can't come adrift. This uses none of the server's own code.
import json
import random
import server/scenarios { Reply, TestClient, kill, start }
import ./office { bar_edit, dismiss, finding, hire, refusal, seen, signed_in, trio, with_server }

// There are two people in each role, so that work can't be put down to the wrong one unnoticed.
table Who | role: Str {
  ada     | "editor"
  ed      | "editor"
  pia     | "proofreader"
  pat     | "proofreader"
  eno     | "engraver"
  eve     | "engraver"
}

// A mark, and the staves that a step names, if it names any.
data Pick { mark: Int, staves: List<Int>? = none }

type Job =
  | raise(staves: List<Int>, first: Int, count: Int)
  | extend(mark: Int, staves: List<Int>)
  | resolve(Pick)
  | close(Pick)
  | reopen(Pick)
  | insert(at: Int, count: Int)
  | delete(at: Int, count: Int)
  | agree(part: Int)
  | release

fn owners_of(job: Job) -> List<Who> {
  match job {
    :raise(_, _, _) | :extend(_, _) | :close(_) | :reopen(_) | :agree(_) => [:pia, :pat]
    :resolve(_) | :insert(_, _) | :delete(_, _) => [:eno, :eve]
    :release => [:ada, :ed]
  }
}

// As in `office.trio`.
fn parts_with(staves: [Int]) -> List<Int> {
  [1, 2, 3].filter(part => if part == 3 { staves.has(2) or staves.has(3) } else { staves.has(1) })
}

// `seen` is the revision that its sender says that they were reading.
data Order { score: Int, who: Who, job: Job, seen: Int }

data Mark { statuses: Map<Int, Text>, size: Int, raised_in: Int }  // a status for each staff

fn Mark.staves_that_are(self, statuses: [Str]) -> List<Int> {
  @statuses.keys().sorted().filter(staff => statuses.has(@statuses[staff]))
}

fn Mark.unclosed(self) -> List<Int> { @staves_that_are(["open", "resolved"]) }

// `staves` is those that were added or took a step. Anything else touches all of a mark.
data Touched {
  bars: Bool = false,
  marks: List<Int> = [],
  staves: List<Int>? = none,
  parts: List<Int> = [],
}

// One revision. The first has no job, since it created the score.
data Entry {
  who: Who,
  name: Text,
  job: Job? = none,
  touched: Touched = Touched {},
  canceled: List<Int> = [],
}

data Paper {
  bars: List<List<Int>> = List.filled_by(10, _ => List<Int>()),  // the marks on each
  marks: List<Mark> = [],
  agreed_in: Map<Int, Int> = Map(),  // a revision, by part
  released_in: Int? = none,
  log: List<Entry> = [Entry { who: :ed, name: "ed" }],
  successors: Map<Who, Text> = Map(),  // who has each desk now, if its first holder was dismissed
}

fn Paper.name_of(self, who: Who) -> Text { @successors.get(who) else who.name }

// Whether the editor should be warned of the agreement that was made in this revision.
fn Paper.is_suspect(self, revision: Int) -> Bool {
  entry = @log[revision - 1]
  @released_in is none and entry.name != @name_of(entry.who)
}

data Refused { reason: Text }

fn refuse_if(condition: Bool, reason: Str) {
  if condition { fail Refused { reason } }
}

fn Paper.check_log(self, seen: Int, is_in_the_way: fn(Touched) -> Bool) {
  refuse_if(seen > @log.size, "400 no_such_revision")
  refuse_if(@log[seen..].any(entry => is_in_the_way(entry.touched)), "409 stale")
}

fn Paper.unclosed_in(self, part: Int) -> Int {
  @marks.count(mark => parts_with(mark.unclosed()).has(part))
}

fn Paper.restamp(edit self, pick: Pick, seen: Int, from: [Str], to: Str) -> Touched {
  refuse_if(pick.mark >= @marks.size, "404 not_found")
  @check_log(
    seen,
    touched => touched.marks.has(pick.mark) and match (pick.staves, touched.staves) {
      (some(named), some(changed)) => named.any(staff => changed.has(staff))
      else => true
    },
  )

  edit mark = @marks[pick.mark]
  able = mark.staves_that_are(from)
  staves = pick.staves else able
  refuse_if(staves.any(staff => not mark.statuses.has(staff)), "400 no_such_staff")
  refuse_if(staves.is_empty() or staves.any(staff => not able.has(staff)), "409 wrong_status")
  for staff in staves { mark.statuses[staff] = to }
  Touched { marks: [pick.mark], staves: staves.sorted(), parts: parts_with(staves) }
}

fn Paper.do_job(edit self, job: Job, seen: Int) -> Touched {
  match job {
    :raise(staves, first, count) => {
      @check_log(seen, touched => touched.bars)
      refuse_if(staves.any(staff => staff > 3), "400 no_such_staff")
      refuse_if(first + count - 1 > @bars.size, "400 no_such_bars")
      mark = @marks.size
      for at in first - 1..first - 1 + count { @bars[at].push(mark) }
      statuses: Map<Int, Text> = Map.of(staves, staff => (staff, "open"))
      @marks.push(Mark { statuses, size: count, raised_in: @log.size + 1 })
      Touched { marks: [mark], parts: parts_with(staves) }
    }
    :extend(mark, staves) => {
      refuse_if(mark >= @marks.size, "404 not_found")
      @check_log(seen, touched => touched.marks.has(mark) and touched.staves is none)
      refuse_if(staves.any(staff => staff > 3), "400 no_such_staff")
      refuse_if(staves.any(staff => @marks[mark].statuses.has(staff)), "409 already_on_staff")
      for staff in staves { @marks[mark].statuses[staff] = "open" }
      Touched { marks: [mark], staves: staves.sorted(), parts: parts_with(staves) }
    }
    :resolve(pick) => @restamp(pick, seen, ["open"], "resolved")
    :close(pick) => @restamp(pick, seen, ["resolved"], "closed")
    :reopen(pick) => @restamp(pick, seen, ["resolved", "closed"], "open")
    :insert(at, count) => {
      @check_log(seen, touched => touched.bars)
      refuse_if(at > @bars.size + 1, "400 no_such_bars")
      for _ in 0..count { @bars.insert(at - 1, []) }
      Touched { bars: true, parts: [1, 2, 3] }
    }
    :delete(at, count) => {
      @check_log(seen, touched => touched.bars)
      refuse_if(at + count - 1 > @bars.size, "400 no_such_bars")
      refuse_if(count == @bars.size, "409 no_bars_left")
      var marks = List<Int>()
      for _ in 0..count { marks.append(@bars.remove(at - 1)) }
      Touched { bars: true, marks, parts: [1, 2, 3] }
    }
    :agree(part) => {
      refuse_if(part > 3, "404 not_found")
      @check_log(seen, touched => touched.parts.has(part))
      refuse_if(@agreed_in.has(part), "409 already_agreed")
      refuse_if(@unclosed_in(part) > 0, "409 unclosed_corrections")
      @agreed_in[part] = @log.size + 1
      Touched {}
    }
    :release => {
      @check_log(seen, _ => true)
      refuse_if(@marks.any(mark => not mark.unclosed().is_empty()), "409 unclosed_corrections")
      refuse_if(@agreed_in.size < 3, "409 parts_not_agreed")
      @released_in = @log.size + 1
      Touched {}
    }
  }
}

// Returns the status that the order should get, with its code if that's a refusal.
fn Paper.attempt(edit self, order: Order) -> Text {
  if not owners_of(order.job).has(order.who) { return "403 wrong_role" }
  if @released_in is not none { return "409 released" }
  touched = @do_job(order.job, order.seen) catch refused { return refused.reason }
  canceled = touched.parts.filter(part => @agreed_in.has(part))
  @agreed_in.retain((part, _) => not canceled.has(part))
  @log.push(Entry { who: order.who, name: @name_of(order.who), job: order.job, touched, canceled })
  if order.job is :raise(_, _, _) { "201" } else { "200" }
}

// A score on the server, and the ids of its corrections in the order that they were raised.
data Remote { path: Text, ids: List<Text> = [] }

// The path and the body of a step or an extension.
fn Remote.step(self, name: Str, pick: Pick, revision: Int) -> (Text, Text) {
  ("corrections/{@ids.get(pick.mark) else "none"}/{name}", seen(revision, pick.staves))
}

fn Remote.send(self, client: TestClient, job: Job, revision: Int) -> Reply {
  (path, body) = match job {
    // A single staff is sent as `staff` half of the time.
    :raise(staves, first, count) =>
      ("corrections", finding(staves, first, first + count - 1, revision, as_list: first % 2 != 0))
    :extend(mark, staves) => @step("extend", Pick { mark, staves }, revision)
    :resolve(pick) => @step("resolve", pick, revision)
    :close(pick) => @step("close", pick, revision)
    :reopen(pick) => @step("reopen", pick, revision)
    :insert(at, count) => ("bars/insert", bar_edit(at, count, revision))
    :delete(at, count) => ("bars/delete", bar_edit(at, count, revision))
    :agree(part) => ("parts/{part}/agree", seen(revision))
    :release => ("release", seen(revision))
  }

  client.post("{@path}/{path}", body)
}

fn any_staff_or_part(edit rng: random.Rng) -> Int {
  if rng.below(12) == 0 { 4 } else { 1 + rng.below(3) }
}

fn any_staves(edit rng: random.Rng, most: Int) -> List<Int> {
  var staves = List<Int>()
  for _ in 0..=rng.below(most) { staves.push_unique(any_staff_or_part(edit rng)) }
  staves
}

// Its bars, staves, part or correction are sometimes just past the last that there are.
fn any_job(edit rng: random.Rng, paper: Paper) -> Job {
  (at, count) = (1 + rng.below(paper.bars.size + 2), 1 + rng.below(4))

  // Steps crowd onto the newest mark, so that they often meet.
  mark = if rng.below(2) == 0 {
    max(paper.marks.size - 1, 0)
  } else {
    rng.below(paper.marks.size + 1)
  }

  pick = Pick { mark, staves: if rng.below(2) == 0 { some(any_staves(edit rng, 2)) } else { none } }
  match rng.below(13) {
    0 => :raise(any_staves(edit rng, 4), at, count)
    1 | 2 => :resolve(pick)
    3 | 4 => :close(pick)
    5 => :reopen(pick)
    6 => :insert(at, count)
    7 => if rng.below(8) == 0 { :delete(1, paper.bars.size) } else { :delete(at, count) }
    8 => :release
    9 => :extend(mark, any_staves(edit rng, 2))
    else => :agree(any_staff_or_part(edit rng))
  }
}

// Half of them name the latest revision. The rest name one from a little before to just after it.
fn any_order(edit rng: random.Rng, papers: [Paper]) -> Order {
  score = rng.below(papers.size)
  paper = papers[score]
  job = any_job(edit rng, paper)
  who = if rng.below(6) == 0 { Who.all[rng.below(6)] } else { owners_of(job)[rng.below(2)] }
  lag = if rng.below(2) == 0 { 0 } else { rng.below(7) - 1 }
  Order { score, who, job, seen: max(paper.log.size - lag, 1) }
}

fn jobs_to_finish(paper: Paper) -> List<Job> {
  var jobs = List<Job>()
  for mark in 0..paper.marks.size {
    jobs.extend([Job.resolve(Pick { mark }), :close(Pick { mark })])
  }

  for part in 1..=3 { jobs.extend([Job.agree(part), :release]) }
  jobs
}

const seeds = 12

fn two_papers() -> List<Paper> { [Paper {}, Paper {}] }

// Works on two scores at random, releases one, goes on with both, and releases the other. It uses
// a seed, since generated lists of orders are too few and too short to get anywhere.
fn session(seed: Int) -> List<Order> {
  var rng = random.new(seed), papers = two_papers(), orders = List<Order>()
  for score, length in [280, 40] {
    for _ in 0..length {
      order = any_order(edit rng, papers)
      _ = papers[order.score].attempt(order)
      orders.push(order)
    }

    for job in jobs_to_finish(papers[score]) {
      order = Order { score, who: owners_of(job)[rng.below(2)], job, seen: papers[score].log.size }
      _ = papers[score].attempt(order)
      orders.push(order)
    }

    expect papers[score].released_in is not none
  }

  orders
}

fn Paper.expect_stamp(self, shown: Reply, path: Str, revision: Int?) {
  if revision is some(number) {
    expect shown.int_at("{path}.revision") == number
    expect shown.text_at("{path}.by") == @log[number - 1].name
  } else {
    expect shown.json_at(path) == "null"
  }
}

fn Mark.expect_statuses(self, shown: Reply, path: Str) {
  staves = @statuses.keys().sorted()
  expect shown.int_at("{path}.staff") == staves[0]
  expect shown.text_at("{path}.status")
    == ["open", "resolved", "closed"].first_where(status => @statuses.values().has(status))
  entries =
    staves.map(staff => json.object().put("staff", staff).put("status", @statuses[staff]).finish())
  expect shown.json_at("{path}.staves") == "[{entries.join(",")}]"
}

// For any reply that shows a score.
fn Paper.expect_warnings(self, shown: Reply) {
  suspect = @agreed_in.keys().filter(part => @is_suspect(@agreed_in[part]))
  for part in suspect {
    expect shown.json_at("parts.{part - 1}.agreed.by_dismissed") == "true"
  }

  expect shown.body.count("by_dismissed") == suspect.size
}

fn expect_alike(reader: TestClient, remote: Remote, paper: Paper) {
  shown = reader.get(remote.path)
  paper.expect_warnings(shown)
  expect shown.int_at("bars") == paper.bars.size and shown.int_at("revision") == paper.log.size
  paper.expect_stamp(shown, "released", paper.released_in)
  for part in 1..=3 {
    paper.expect_stamp(shown, "parts.{part - 1}.agreed", paper.agreed_in.get(part))
    expect shown.int_at("parts.{part - 1}.unclosed_corrections") == paper.unclosed_in(part)
  }

  listed = reader.get("{remote.path}/corrections?limit=200")
  expect listed.int_at("items.size") == paper.marks.size
  for at, mark in paper.marks {
    var marked = List<Int>(), pointed_at = List<Int>()
    for index, marks in paper.bars {
      if marks.has(at) { marked.push(index + 1) }
    }

    for span in 0..listed.int_at("items.{at}.bars.size") {
      first = listed.int_at("items.{at}.bars.{span}.first")
      for bar in first..=listed.int_at("items.{at}.bars.{span}.last") { pointed_at.push(bar) }
    }

    expect pointed_at == marked
    expect listed.int_at("items.{at}.deleted_bars") == mark.size - marked.size
    mark.expect_statuses(listed, "items.{at}")
    paper.expect_stamp(listed, "items.{at}.raised", mark.raised_in)
  }
}

// Tries every part, staff and status together. 0 or "" leaves that filter out.
fn expect_filters(reader: TestClient, remote: Remote, paper: Paper) {
  for part in 0..=3 {
    for staff in 0..=3 {
      for status in ["", "open", "resolved", "closed"] {
        var query = "limit=200", wanted = List<Text>()
        if part != 0 { query += "&part={part}" }
        if staff != 0 { query += "&staff={staff}" }
        if status != "" { query += "&status={status}" }
        for at, mark in paper.marks {
          passes = mark.statuses.any((own, own_status) => {
            (part == 0 or parts_with([own]).has(part))
              and (staff == 0 or staff == own)
              and (status == "" or status == own_status)
          })

          if passes { wanted.push(remote.ids[at]) }
        }

        listed = reader.get("{remote.path}/corrections?{query}")
        expect wanted
          == List.filled_by(listed.int_at("items.size"), at => listed.text_at("items.{at}.id"))
      }
    }
  }
}

fn with_span(take object: json.Writer, first: Int, count: Int) -> json.Writer {
  object.put("first", first).put("last", first + count - 1)
}

// How many staves it put this mark on.
fn Entry.staves_marked(self, mark: Int) -> Int {
  if @job is some(:raise(staves, _, _) | :extend(_, staves)) and @is_about(mark) {
    staves.size
  } else {
    0
  }
}

fn Entry.told_staves(self, name: Str, so_far: [Entry], ids: [Text]) -> json.Writer {
  mark = @touched.marks[0]
  told = json.object().put("type", name).put("correction", ids[mark])
  if so_far.sum(entry => entry.staves_marked(mark)) == 1 { return told }
  told.put("staves", @touched.staves else panic("it's a step or an extension"))
}

// The `change` that the history should show. `so_far` is the log, up to and including this entry.
fn Entry.told(self, so_far: [Entry], ids: [Text]) -> Text {
  of_type = json.object()
  job = @job else return of_type.put("type", "created").put("bars", 10).finish()
  told = match job {
    :raise(staves, first, count) => {
      var raised = of_type
        .put("type", "raised")
        .put("correction", ids[@touched.marks[0]])
        .put("staff", staves.sorted()[0])
      if staves.size > 1 { raised = raised.put("staves", staves.sorted()) }
      raised.object("bars", with_span(json.object(), first, count))
    }
    :extend(_, _) => @told_staves("extended", so_far, ids)
    :resolve(_) => @told_staves("resolved", so_far, ids)
    :close(_) => @told_staves("closed", so_far, ids)
    :reopen(_) => @told_staves("reopened", so_far, ids)
    :insert(at, count) => with_span(of_type.put("type", "bars_inserted"), at, count)
    :delete(at, count) => with_span(of_type.put("type", "bars_deleted"), at, count)
    :agree(part) => of_type.put("type", "agreed").put("part", part)
    :release => of_type.put("type", "released")
  }

  told.finish()
}

// A correction's own history has its steps, and not the deletions of its bars.
fn Entry.is_about(self, mark: Int) -> Bool { @touched.marks.has(mark) and not @touched.bars }

// Reads a history in short pages, and expects it to have just these revisions.
fn expect_history(reader: TestClient, path: Str, paper: Paper, ids: [Text], revisions: [Int]) {
  var from = ""
  for chunk in revisions.chunks(7) {
    page = reader.get("{path}/history?limit=7&from={from}")
    expect page.int_at("items.size") == chunk.size
    for at, revision in chunk {
      entry = paper.log[revision - 1]
      paper.expect_stamp(page, "items.{at}", revision)
      expect page.json_at("items.{at}.change") == entry.told(paper.log[..revision], ids)
      expect page.json_at("items.{at}.canceled_agreements") == json.encode(entry.canceled)
    }

    expect (page.json_at("next") == "null") == (chunk.last() == revisions.last())
    if page.json_at("next") != "null" { from = page.text_at("next") }
  }
}

fn expect_histories(reader: TestClient, remote: Remote, paper: Paper) {
  revisions = List.filled_by(paper.log.size, at => at + 1)
  expect_history(reader, remote.path, paper, remote.ids, revisions)
  for mark, id in remote.ids {
    own = revisions.filter(revision => paper.log[revision - 1].is_about(mark))
    expect_history(reader, "{remote.path}/corrections/{id}", paper, remote.ids, own)
  }
}

test "the server agrees with pencil and paper" with scenarios {
  set_time_limit(120s)
  orders = session(each(0..seeds))
  with_server(() => {
    admin = signed_in("ada")
    var clients =
      Who.all.map(who => if who == :ada { admin } else { hire(admin, who.name, who.role) })
    var papers = two_papers(), warnings = 0
    var remotes = papers.map(_ => Remote {
      path: "/scores/{clients[Int(Who.ed)].post("/scores", trio).text_at("id")}",
    })

    for number, order in orders {
      reply = remotes[order.score].send(clients[Int(order.who)], order.job, order.seen)
      outcome = if reply.status() < 300 { "{reply.status()}" } else { refusal(reply) }
      expect outcome == papers[order.score].attempt(order)
      if reply.status() == 201 { remotes[order.score].ids.push(reply.text_at("id")) }
      if reply.status() == 200
          and order.job is :insert(_, _) | :delete(_, _) | :agree(_) | :release {
        papers[order.score].expect_warnings(reply)
      }

      // Some senders are dismissed, including all who agree part 2, and someone new takes their
      // desk.
      if order.who != :ada and (number % 8 == 7 or order.job is :agree(2)) {
        (who, name) = (order.who, "new{number}")
        dismiss(admin, papers[0].name_of(who))
        clients[Int(who)] = hire(admin, name, who.role)
        for edit paper in papers { paper.successors[who] = name }
      }

      for at, paper in papers { expect_alike(admin, remotes[at], paper) }
      warnings += papers.sum(
        paper => paper.agreed_in.count((_, revision) => paper.is_suspect(revision))
      )
      if number % 50 == 49 {
        expect_filters(admin, remotes[order.score], papers[order.score])
      }
    }

    expect warnings > 0
    kill()
    start([])
    for at, paper in papers {
      expect_alike(admin, remotes[at], paper)
      expect_histories(admin, remotes[at], paper)
    }
  })
}

// Otherwise a change to the dice could leave the test above passing, with nothing to catch.
test "the sessions meet every refusal, and each kind of job is both late and too late" {
  var outcomes = Set<Text>(), late = Set<Text>(), too_late = Set<Text>()
  for seed in 0..seeds {
    var papers = two_papers()
    for order in session(seed) {
      edit paper = papers[order.score]
      is_late = order.seen < paper.log.size
      kind = "{order.job}".cut('(').0
      outcome = paper.attempt(order)
      if is_late and outcome.starts_with("2") { _ = late.add(kind) }
      if outcome == "409 stale" { _ = too_late.add(kind) }
      _ = outcomes.add(outcome)
    }
  }

  // A release that's late at all is too late.
  expect late.size == 8 and too_late.size == 9
  expect too_late.difference(late).keys() == ["{Job.release}"]
  expect outcomes.keys().sorted() == [
    "200",
    "201",
    "400 no_such_bars",
    "400 no_such_revision",
    "400 no_such_staff",
    "403 wrong_role",
    "404 not_found",
    "409 already_agreed",
    "409 already_on_staff",
    "409 no_bars_left",
    "409 parts_not_agreed",
    "409 released",
    "409 stale",
    "409 unclosed_corrections",
    "409 wrong_status",
  ]
}

test "the sessions have steps that miss another on the same correction, with and without staves" {
  var outcomes = Set<(Bool, Text)>()
  for seed in 0..seeds {
    var papers = two_papers()
    for order in session(seed) {
      edit paper = papers[order.score]
      missed = paper.log.last_items(max(paper.log.size - order.seen, 0)).map(entry => entry.touched)
      outcome = paper.attempt(order)
      if order.job is :resolve(pick) | :close(pick) | :reopen(pick)
          and missed.any(touched => touched.marks.has(pick.mark) and touched.staves is not none) {
        _ = outcomes.add((pick.staves is not none, outcome))
      }
    }
  }

  expect outcomes.has((true, "200")) and outcomes.has((true, "409 stale"))
  expect outcomes.has((false, "409 stale")) and not outcomes.has((false, "200"))
}
