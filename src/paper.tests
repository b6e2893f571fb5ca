// Compares the server with the same job done on paper. There a correction is a pencil mark on each
// of its bars, so it can't come adrift. This uses none of the server's own code.
import server/scenarios { Reply }
import ./office { Office, bar_edit, finding, seen, with_office }

type Who = proofreader | engraver | editor
type Bar = Int where 1 <= it <= 12
type Count = Int where 1 <= it <= 3
type OneOfThree = Int where 1 <= it <= 3
type Pick = Int where 0 <= it <= 3

type Job =
  | raise(OneOfThree, Bar, Count)
  | resolve(Pick)
  | close(Pick)
  | reopen(Pick)
  | insert(Bar, Count)
  | delete(Bar, Count)
  | agree(OneOfThree)
  | release

// Chance alone would seldom send a job to the right person, or get as far as a release.
type Move = properly(Job) | by_anyone(Who, Job) | finish_part(OneOfThree) | finish_all

fn owner_of(job: Job) -> Who {
  match job {
    :raise(_, _, _) | :close(_) | :reopen(_) | :agree(_) => :proofreader
    :resolve(_) | :insert(_, _) | :delete(_, _) => :engraver
    :release => :editor
  }
}

// As in `office.trio`.
fn parts_with(staff: Int) -> List<Int> {
  if staff == 1 { [1, 2] } else { [3] }
}

data Mark { staff: Int, size: Int, status: Text = "open" }

data Paper {
  bars: List<List<Int>> = List.filled_by(10, _ => List<Int>()),  // the marks on each
  marks: List<Mark> = [],
  agreed: Set<Int> = Set(),
  is_released: Bool = false,
  changes: Int = 1,
}

fn Paper.is_clean(self, part: Int) -> Bool {
  @marks.all(mark => mark.status == "closed" or not parts_with(mark.staff).has(part))
}

fn Paper.spoil(edit self, parts: [Int]) { @agreed.retain(part => not parts.has(part)) }

fn Paper.restamp(edit self, pick: Int, from: [Str], to: Str) -> Bool {
  mark = @marks.get(pick) else return false
  if not from.has(mark.status) { return false }
  @spoil(parts_with(mark.staff))
  @marks[pick].status = to
  true
}

// Returns false if the job is refused.
fn Paper.attempt(edit self, who: Who, job: Job) -> Bool {
  if who != owner_of(job) or @is_released { return false }
  match job {
    :raise(staff, first, count) => {
      if first + count - 1 > @bars.size { return false }
      for at in first - 1..first - 1 + count { @bars[at].push(@marks.size) }
      @marks.push(Mark { staff, size: count })
      @spoil(parts_with(staff))
    }
    :resolve(pick) => return @restamp(pick, ["open"], "resolved")
    :close(pick) => return @restamp(pick, ["resolved"], "closed")
    :reopen(pick) => return @restamp(pick, ["resolved", "closed"], "open")
    :insert(at, count) => {
      if at > @bars.size + 1 { return false }
      for _ in 0..count { @bars.insert(at - 1, []) }
      @spoil([1, 2, 3])
    }
    :delete(at, count) => {
      if at + count - 1 > @bars.size or count == @bars.size { return false }
      for _ in 0..count { _ = @bars.remove(at - 1) }
      @spoil([1, 2, 3])
    }
    :agree(part) => {
      if @agreed.has(part) or not @is_clean(part) { return false }
      _ = @agreed.add(part)
    }
    :release => {
      if not [1, 2, 3].all(part => @agreed.has(part) and @is_clean(part)) { return false }
      @is_released = true
    }
  }

  true
}

fn send(o: Office, who: Who, job: Job, revision: Int, ids: [Text]) -> Reply {
  client = match who {
    :proofreader => o.proofreader
    :engraver => o.engraver
    :editor => o.editor
  }

  (path, body) = match job {
    :raise(staff, first, count) =>
      ("corrections", finding(staff, first, first + count - 1, revision))
    :resolve(pick) => ("corrections/{ids.get(pick) else "none"}/resolve", seen(revision))
    :close(pick) => ("corrections/{ids.get(pick) else "none"}/close", seen(revision))
    :reopen(pick) => ("corrections/{ids.get(pick) else "none"}/reopen", seen(revision))
    :insert(at, count) => ("bars/insert", bar_edit(at, count, revision))
    :delete(at, count) => ("bars/delete", bar_edit(at, count, revision))
    :agree(part) => ("parts/{part}/agree", seen(revision))
    :release => ("release", "")
  }

  client.post("{o.score}/{path}", body)
}

fn jobs_to_finish(paper: Paper, parts: [OneOfThree]) -> List<Job> {
  var jobs = List<Job>()
  for at, mark in paper.marks {
    if Pick.of(at) is some(pick) and parts.any(part => parts_with(mark.staff).has(part)) {
      jobs.push(:resolve(pick))
      jobs.push(:close(pick))
    }
  }

  for part in parts { jobs.push(:agree(part)) }
  jobs
}

fn expect_alike(o: Office, paper: Paper) {
  shown = o.editor.get(o.score)
  expect shown.int_at("bars") == paper.bars.size and shown.int_at("revision") == paper.changes
  expect (shown.json_at("released") != "null") == paper.is_released
  expect Set.of(o.agreed()) == paper.agreed

  listed = o.editor.get("{o.score}/corrections?limit=200")
  expect listed.int_at("items.size") == paper.marks.size
  for at, mark in paper.marks {
    var marked = List<Int>(), pointed_at = List<Int>()
    for index, marks in paper.bars {
      if marks.has(at) { marked.push(index + 1) }
    }

    for span in 0..listed.int_at("items.{at}.bars.size") {
      first = listed.int_at("items.{at}.bars.{span}.first")
      for bar in first..=listed.int_at("items.{at}.bars.{span}.last") { pointed_at.push(bar) }
    }

    expect pointed_at == marked
    expect listed.int_at("items.{at}.deleted_bars") == mark.size - marked.size
    expect listed.text_at("items.{at}.status") == mark.status
  }
}

test "the server agrees with pencil and paper" (moves: List<Move>) with scenarios {
  set_time_limit(120s)
  with_office(o => {
    var paper = Paper {}, ids = List<Text>()
    for move in moves {
      jobs: List<Job> = match move {
        :properly(job) | :by_anyone(_, job) => [job]
        :finish_part(part) => jobs_to_finish(paper, [part])
        :finish_all => jobs_to_finish(paper, [1, 2, 3])
      }

      for job in jobs {
        who = if move is :by_anyone(someone, _) { someone } else { owner_of(job) }
        reply = send(o, who, job, paper.changes, ids)
        if paper.attempt(who, job) {
          expect reply.status() == if job is :raise(_, _, _) { 201 } else { 200 }
          if job is :raise(_, _, _) { ids.push(reply.text_at("id")) }
          paper.changes += 1
        } else {
          expect 400 <= reply.status() <= 409
        }
      }

      expect_alike(o, paper)
    }
  })
}
