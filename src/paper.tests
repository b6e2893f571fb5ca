// Compares the server with the same job done on paper. There a correction is a pencil mark on each
// of its bars, so it can't come adrift. This uses none of the server's own code.
import random
import server/scenarios { Reply }
import ./office { Office, bar_edit, finding, seen, with_office }

type Who = proofreader | engraver | editor

type Job =
  | raise(staff: Int, first: Int, count: Int)
  | resolve(mark: Int)
  | close(mark: Int)
  | reopen(mark: Int)
  | insert(at: Int, count: Int)
  | delete(at: Int, count: Int)
  | agree(part: Int)
  | release

fn owner_of(job: Job) -> Who {
  match job {
    :raise(_, _, _) | :close(_) | :reopen(_) | :agree(_) => :proofreader
    :resolve(_) | :insert(_, _) | :delete(_, _) => :engraver
    :release => :editor
  }
}

// As in `office.trio`.
fn parts_with(staff: Int) -> List<Int> {
  if staff == 1 { [1, 2] } else { [3] }
}

data Mark { staff: Int, size: Int, status: Text = "open" }

data Paper {
  bars: List<List<Int>> = List.filled_by(10, _ => List<Int>()),  // the marks on each
  marks: List<Mark> = [],
  agreed: Set<Int> = Set(),
  is_released: Bool = false,
  changes: Int = 1,
}

fn Paper.is_clean(self, part: Int) -> Bool {
  @marks.all(mark => mark.status == "closed" or not parts_with(mark.staff).has(part))
}

fn Paper.spoil(edit self, parts: [Int]) { @agreed.retain(part => not parts.has(part)) }

fn Paper.restamp(edit self, pick: Int, from: [Str], to: Str) -> Bool {
  mark = @marks.get(pick) else return false
  if not from.has(mark.status) { return false }
  @spoil(parts_with(mark.staff))
  @marks[pick].status = to
  true
}

// Returns false if the job is refused.
fn Paper.attempt(edit self, who: Who, job: Job) -> Bool {
  if who != owner_of(job) or @is_released { return false }
  match job {
    :raise(staff, first, count) => {
      if first + count - 1 > @bars.size { return false }
      for at in first - 1..first - 1 + count { @bars[at].push(@marks.size) }
      @marks.push(Mark { staff, size: count })
      @spoil(parts_with(staff))
    }
    :resolve(pick) => return @restamp(pick, ["open"], "resolved")
    :close(pick) => return @restamp(pick, ["resolved"], "closed")
    :reopen(pick) => return @restamp(pick, ["resolved", "closed"], "open")
    :insert(at, count) => {
      if at > @bars.size + 1 { return false }
      for _ in 0..count { @bars.insert(at - 1, []) }
      @spoil([1, 2, 3])
    }
    :delete(at, count) => {
      if at + count - 1 > @bars.size or count == @bars.size { return false }
      for _ in 0..count { _ = @bars.remove(at - 1) }
      @spoil([1, 2, 3])
    }
    :agree(part) => {
      if @agreed.has(part) or not @is_clean(part) { return false }
      _ = @agreed.add(part)
    }
    :release => {
      if not [1, 2, 3].all(part => @agreed.has(part) and @is_clean(part)) { return false }
      @is_released = true
    }
  }

  true
}

fn send(o: Office, who: Who, job: Job, revision: Int, ids: [Text]) -> Reply {
  client = match who {
    :proofreader => o.proofreader
    :engraver => o.engraver
    :editor => o.editor
  }

  (path, body) = match job {
    :raise(staff, first, count) =>
      ("corrections", finding(staff, first, first + count - 1, revision))
    :resolve(pick) => ("corrections/{ids.get(pick) else "none"}/resolve", seen(revision))
    :close(pick) => ("corrections/{ids.get(pick) else "none"}/close", seen(revision))
    :reopen(pick) => ("corrections/{ids.get(pick) else "none"}/reopen", seen(revision))
    :insert(at, count) => ("bars/insert", bar_edit(at, count, revision))
    :delete(at, count) => ("bars/delete", bar_edit(at, count, revision))
    :agree(part) => ("parts/{part}/agree", seen(revision))
    :release => ("release", "")
  }

  client.post("{o.score}/{path}", body)
}

// Its bars and its correction are sometimes just past the last that there are.
fn any_job(edit rng: random.Rng, paper: Paper) -> Job {
  (at, count) = (1 + rng.below(paper.bars.size + 2), 1 + rng.below(4))
  (mark, one_of_three) = (rng.below(paper.marks.size + 1), 1 + rng.below(3))
  match rng.below(12) {
    0 => :raise(one_of_three, at, count)
    1 | 2 => :resolve(mark)
    3 | 4 => :close(mark)
    5 => :reopen(mark)
    6 => :insert(at, count)
    7 => :delete(at, count)
    8 => :release
    else => :agree(one_of_three)
  }
}

fn jobs_to_finish(paper: Paper) -> List<Job> {
  var jobs = List<Job>()
  for mark in 0..paper.marks.size { jobs.extend([Job.resolve(mark), :close(mark)]) }
  for part in 1..=3 { jobs.extend([Job.agree(part), :release]) }
  jobs
}

fn expect_alike(o: Office, paper: Paper) {
  shown = o.editor.get(o.score)
  expect shown.int_at("bars") == paper.bars.size and shown.int_at("revision") == paper.changes
  expect (shown.json_at("released") != "null") == paper.is_released
  expect Set.of(o.agreed()) == paper.agreed

  listed = o.editor.get("{o.score}/corrections?limit=200")
  expect listed.int_at("items.size") == paper.marks.size
  for at, mark in paper.marks {
    var marked = List<Int>(), pointed_at = List<Int>()
    for index, marks in paper.bars {
      if marks.has(at) { marked.push(index + 1) }
    }

    for span in 0..listed.int_at("items.{at}.bars.size") {
      first = listed.int_at("items.{at}.bars.{span}.first")
      for bar in first..=listed.int_at("items.{at}.bars.{span}.last") { pointed_at.push(bar) }
    }

    expect pointed_at == marked
    expect listed.int_at("items.{at}.deleted_bars") == mark.size - marked.size
    expect listed.text_at("items.{at}.status") == mark.status
  }
}

fn do_on_both(o: Office, edit paper: Paper, edit ids: List<Text>, who: Who, job: Job) {
  reply = send(o, who, job, paper.changes, ids)
  if paper.attempt(who, job) {
    expect reply.status() == if job is :raise(_, _, _) { 201 } else { 200 }
    if job is :raise(_, _, _) { ids.push(reply.text_at("id")) }
    paper.changes += 1
  } else {
    expect reply.status() is 400 | 403 | 404 | 409
  }

  expect_alike(o, paper)
}

// It uses seeds, since generated lists of jobs are too few and too short to get anywhere.
test "the server agrees with pencil and paper" with scenarios {
  set_time_limit(120s)
  var rng = random.new(each(0..12))
  with_office(o => {
    var paper = Paper {}, ids = List<Text>()
    for _ in 0..120 {
      job = any_job(edit rng, paper)
      who = if rng.below(6) == 0 { Who.all[rng.below(3)] } else { owner_of(job) }
      do_on_both(o, edit paper, edit ids, who, job)
    }

    for job in jobs_to_finish(paper) { do_on_both(o, edit paper, edit ids, owner_of(job), job) }
    expect paper.is_released

    for _ in 0..10 {
      job = any_job(edit rng, paper)
      do_on_both(o, edit paper, edit ids, owner_of(job), job)
    }
  })
}
