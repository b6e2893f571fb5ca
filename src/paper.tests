// Compares the server with the same job done on paper. There a correction is a pencil mark on each
// of its bars, so it can't come adrift. This uses none of the server's own code.
import random
import server/scenarios { Reply }
import ./office { Office, bar_edit, finding, refusal, seen, with_office }

type Who = proofreader | engraver | editor

type Job =
  | raise(staff: Int, first: Int, count: Int)
  | resolve(mark: Int)
  | close(mark: Int)
  | reopen(mark: Int)
  | insert(at: Int, count: Int)
  | delete(at: Int, count: Int)
  | agree(part: Int)
  | release

fn owner_of(job: Job) -> Who {
  match job {
    :raise(_, _, _) | :close(_) | :reopen(_) | :agree(_) => :proofreader
    :resolve(_) | :insert(_, _) | :delete(_, _) => :engraver
    :release => :editor
  }
}

// As in `office.trio`.
fn parts_with(staff: Int) -> List<Int> {
  if staff == 1 { [1, 2] } else { [3] }
}

// `seen` is the revision that its sender says that they were reading.
data Order { who: Who, job: Job, seen: Int }

data Mark { staff: Int, size: Int, status: Text = "open" }

// What one revision touched.
data Entry { moved_bars: Bool = false, marks: List<Int> = [], parts: List<Int> = [] }

data Paper {
  bars: List<List<Int>> = List.filled_by(10, _ => List<Int>()),  // the marks on each
  marks: List<Mark> = [],
  agreed: Set<Int> = Set(),
  is_released: Bool = false,
  log: List<Entry> = [Entry {}],
}

data Refused { reason: Text }

fn refuse_if(condition: Bool, reason: Str) {
  if condition { fail Refused { reason } }
}

fn Paper.check_log(self, seen: Int, is_in_the_way: fn(Entry) -> Bool) {
  refuse_if(seen > @log.size, "400 no_such_revision")
  refuse_if(@log[seen..].any(is_in_the_way), "409 stale")
}

fn Paper.is_clean(self, part: Int) -> Bool {
  @marks.all(mark => mark.status == "closed" or not parts_with(mark.staff).has(part))
}

fn Paper.restamp(edit self, pick: Int, seen: Int, from: [Str], to: Str) -> Entry {
  refuse_if(pick >= @marks.size, "404 not_found")
  @check_log(seen, entry => entry.marks.has(pick))
  refuse_if(not from.has(@marks[pick].status), "409 wrong_status")
  @marks[pick].status = to
  Entry { marks: [pick], parts: parts_with(@marks[pick].staff) }
}

fn Paper.do_job(edit self, job: Job, seen: Int) -> Entry {
  match job {
    :raise(staff, first, count) => {
      @check_log(seen, entry => entry.moved_bars)
      refuse_if(staff > 3, "400 no_such_staff")
      refuse_if(first + count - 1 > @bars.size, "400 no_such_bars")
      mark = @marks.size
      for at in first - 1..first - 1 + count { @bars[at].push(mark) }
      @marks.push(Mark { staff, size: count })
      Entry { marks: [mark], parts: parts_with(staff) }
    }
    :resolve(pick) => @restamp(pick, seen, ["open"], "resolved")
    :close(pick) => @restamp(pick, seen, ["resolved"], "closed")
    :reopen(pick) => @restamp(pick, seen, ["resolved", "closed"], "open")
    :insert(at, count) => {
      @check_log(seen, entry => entry.moved_bars)
      refuse_if(at > @bars.size + 1, "400 no_such_bars")
      for _ in 0..count { @bars.insert(at - 1, []) }
      Entry { moved_bars: true, parts: [1, 2, 3] }
    }
    :delete(at, count) => {
      @check_log(seen, entry => entry.moved_bars)
      refuse_if(at + count - 1 > @bars.size, "400 no_such_bars")
      refuse_if(count == @bars.size, "409 no_bars_left")
      for _ in 0..count { _ = @bars.remove(at - 1) }
      Entry { moved_bars: true, parts: [1, 2, 3] }
    }
    :agree(part) => {
      refuse_if(part > 3, "404 not_found")
      @check_log(seen, entry => entry.parts.has(part))
      refuse_if(@agreed.has(part), "409 already_agreed")
      refuse_if(not @is_clean(part), "409 unclosed_corrections")
      _ = @agreed.add(part)
      Entry {}
    }
    :release => {
      refuse_if(@marks.any(mark => mark.status != "closed"), "409 unclosed_corrections")
      refuse_if(@agreed.size < 3, "409 parts_not_agreed")
      @is_released = true
      Entry {}
    }
  }
}

// Returns the status that the order should get, with its code if that's a refusal.
fn Paper.attempt(edit self, order: Order) -> Text {
  if order.who != owner_of(order.job) { return "403 wrong_role" }
  if @is_released { return "409 released" }
  entry = @do_job(order.job, order.seen) catch refused { return refused.reason }
  @agreed.retain(part => not entry.parts.has(part))
  @log.push(entry)
  if order.job is :raise(_, _, _) { "201" } else { "200" }
}

fn send(o: Office, order: Order, ids: [Text]) -> Reply {
  Order { who, job, seen: revision } = order
  client = match who {
    :proofreader => o.proofreader
    :engraver => o.engraver
    :editor => o.editor
  }

  (path, body) = match job {
    :raise(staff, first, count) =>
      ("corrections", finding(staff, first, first + count - 1, revision))
    :resolve(pick) => ("corrections/{ids.get(pick) else "none"}/resolve", seen(revision))
    :close(pick) => ("corrections/{ids.get(pick) else "none"}/close", seen(revision))
    :reopen(pick) => ("corrections/{ids.get(pick) else "none"}/reopen", seen(revision))
    :insert(at, count) => ("bars/insert", bar_edit(at, count, revision))
    :delete(at, count) => ("bars/delete", bar_edit(at, count, revision))
    :agree(part) => ("parts/{part}/agree", seen(revision))
    :release => ("release", "")
  }

  client.post("{o.score}/{path}", body)
}

// Its bars, staff, part or correction are sometimes just past the last that there are.
fn any_job(edit rng: random.Rng, paper: Paper) -> Job {
  (at, count) = (1 + rng.below(paper.bars.size + 2), 1 + rng.below(4))
  mark = rng.below(paper.marks.size + 1)
  staff_or_part = if rng.below(12) == 0 { 4 } else { 1 + rng.below(3) }
  match rng.below(12) {
    0 => :raise(staff_or_part, at, count)
    1 | 2 => :resolve(mark)
    3 | 4 => :close(mark)
    5 => :reopen(mark)
    6 => :insert(at, count)
    7 => if rng.below(8) == 0 { :delete(1, paper.bars.size) } else { :delete(at, count) }
    8 => :release
    else => :agree(staff_or_part)
  }
}

// Half of them name the latest revision. The rest name one from a little before to just after it.
fn any_order(edit rng: random.Rng, paper: Paper) -> Order {
  job = any_job(edit rng, paper)
  who = if rng.below(6) == 0 { Who.all[rng.below(3)] } else { owner_of(job) }
  lag = if rng.below(2) == 0 { 0 } else { rng.below(7) - 1 }
  Order { who, job, seen: max(paper.log.size - lag, 1) }
}

fn jobs_to_finish(paper: Paper) -> List<Job> {
  var jobs = List<Job>()
  for mark in 0..paper.marks.size { jobs.extend([Job.resolve(mark), :close(mark)]) }
  for part in 1..=3 { jobs.extend([Job.agree(part), :release]) }
  jobs
}

const seeds = 12

// Works on a score at random, takes it to its release, and then tries to change it. It uses a seed,
// since generated lists of orders are too few and too short to get anywhere.
fn session(seed: Int) -> List<Order> {
  var rng = random.new(seed), paper = Paper {}, orders = List<Order>()
  for _ in 0..160 {
    order = any_order(edit rng, paper)
    _ = paper.attempt(order)
    orders.push(order)
  }

  for job in jobs_to_finish(paper) {
    order = Order { who: owner_of(job), job, seen: paper.log.size }
    _ = paper.attempt(order)
    orders.push(order)
  }

  expect paper.is_released
  for _ in 0..10 { orders.push(any_order(edit rng, paper)) }
  orders
}

fn expect_alike(o: Office, paper: Paper) {
  shown = o.editor.get(o.score)
  expect shown.int_at("bars") == paper.bars.size and shown.int_at("revision") == paper.log.size
  expect (shown.json_at("released") != "null") == paper.is_released
  expect Set.of(o.agreed()) == paper.agreed

  listed = o.editor.get("{o.score}/corrections?limit=200")
  expect listed.int_at("items.size") == paper.marks.size
  for at, mark in paper.marks {
    var marked = List<Int>(), pointed_at = List<Int>()
    for index, marks in paper.bars {
      if marks.has(at) { marked.push(index + 1) }
    }

    for span in 0..listed.int_at("items.{at}.bars.size") {
      first = listed.int_at("items.{at}.bars.{span}.first")
      for bar in first..=listed.int_at("items.{at}.bars.{span}.last") { pointed_at.push(bar) }
    }

    expect pointed_at == marked
    expect listed.int_at("items.{at}.deleted_bars") == mark.size - marked.size
    expect listed.text_at("items.{at}.status") == mark.status
  }
}

test "the server agrees with pencil and paper" with scenarios {
  set_time_limit(120s)
  orders = session(each(0..seeds))
  with_office(o => {
    var paper = Paper {}, ids = List<Text>()
    for order in orders {
      reply = send(o, order, ids)
      outcome = if reply.status() < 300 { "{reply.status()}" } else { refusal(reply) }
      expect outcome == paper.attempt(order)
      if reply.status() == 201 { ids.push(reply.text_at("id")) }
      expect_alike(o, paper)
    }
  })
}

// Otherwise a change to the dice could leave the test above passing, with nothing to catch.
test "the sessions meet every refusal, and each kind of job is both late and too late" {
  var outcomes = Set<Text>(), late = Set<Text>(), too_late = Set<Text>()
  for seed in 0..seeds {
    var paper = Paper {}
    for order in session(seed) {
      is_late = order.seen < paper.log.size and order.job is not :release
      kind = "{order.job}".cut('(').0
      outcome = paper.attempt(order)
      if is_late and outcome.starts_with("2") { _ = late.add(kind) }
      if outcome == "409 stale" { _ = too_late.add(kind) }
      _ = outcomes.add(outcome)
    }
  }

  expect late.size == 7 and too_late == late
  expect outcomes.keys().sorted() == [
    "200",
    "201",
    "400 no_such_bars",
    "400 no_such_revision",
    "400 no_such_staff",
    "403 wrong_role",
    "404 not_found",
    "409 already_agreed",
    "409 no_bars_left",
    "409 parts_not_agreed",
    "409 released",
    "409 stale",
    "409 unclosed_corrections",
    "409 wrong_status",
  ]
}
