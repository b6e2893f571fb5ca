// These tests break each rule in `State.rules` on purpose. The routes never do, so nothing else
// would notice if a rule were weakened or removed.

import tasks
import ./correction { Finding, Progress, Status }
import ./history { Agreement, Extension, Handling, Raising, Stamp }
import ./score { Part, StaffNumber }
import ./spans { Span }

fn office() -> State {
  var state = State {}
  state.people.insert("pia", Person { name: "Pia", role: :proofreader })
  state.people.insert("eno", Person { name: "Eno", role: :engraver })
  state.people.insert("edda", Person { name: "Edda", role: :editor })
  state
}

// Returns the name of the rule that `user_id` would break by this edit, or "" if it's allowed.
fn broken_rule(before: State, user_id: Str, make_edit: fn(edit State)) -> Text {
  var after = copy before, tx = saved_state.fake_tx(user_id, Moment.epoch())
  make_edit(edit after)
  saved_state.run_rules(before, after, edit tx)
  if tx.broken_rule is some(rule) { "{rule.text()}" } else { "" }
}

test "a person's role never changes" {
  rule = "a person's role never changes"
  promoted = Person { name: "Eno", role: :proofreader }
  expect broken_rule(office(), "edda", state => state.people.put("eno", promoted)) == rule
  expect broken_rule(office(), "edda", state => state.people.remove("eno")) == rule
}

// A flute on staff 1, and a cello on staff 2.
fn duet() -> Score {
  Score(
    "Duet",
    ["Flute", "Cello"],
    [Part { name: "Flute", staves: [1] }, Part { name: "Cello", staves: [2] }],
  )
}

test "only an editor creates a score" {
  score = duet()
  user_id = each("pia", "eno", "")
  expect broken_rule(office(), user_id, state => state.add_score(by(user_id), "s", score, 8))
    == "only an editor creates a score"
}

fn by(user_id: Str) -> Tx { saved_state.fake_tx(user_id, Moment.epoch()) }

// The office, with `duet` as score "s".
fn with_duet() -> State {
  var state = office()
  state.add_score(by("edda"), "s", duet(), 8)
  state
}

test "history is never rewritten" {
  expect broken_rule(with_duet(), "edda", state => state.history.remove(("s", 1)))
    == "history is never rewritten"
}

test "each change is in its score's history, under its author's name" {
  rule = "each change is in its score's history, under its author's name"
  score = duet()
  expect broken_rule(office(), "edda", state => state.add_score(by("edda"), "s", score, 8)) == ""
  expect broken_rule(office(), "edda", state => state.add_score(by("pia"), "s", score, 8)) == rule
  expect broken_rule(office(), "edda", state => state.scores.insert("s", score)) == rule
  expect broken_rule(with_duet(), "edda", state => state.scores.remove("s")) == rule
  expect broken_rule(with_duet(), "eno", state => state.bars.put("s", Bars(9))) == rule
}

// Saves score "s" as the next revision, once `make_edit` has had its way with it.
fn revise(edit state: State, user_id: Str, make_edit: fn(edit Score), change: Change = :released) {
  var score = state.scores.get("s") else panic("no score")
  score.revision += 1
  make_edit(edit score)
  state.record(by(user_id), "s", score, change, seen: score.revision - 1)
}

// A correction to one staff, which is usually the flute's.
fn slip(status: Status, bar: Int = 1, changed_in: Int = 2, staff: Int = 1) -> Correction {
  finding = Finding {
    anchor: Bars(8).pin(bar, bar) catch _ { panic("no such bar") },
    text: "Add a slur",
    raised: Stamp { revision: 2, by: "pia", at: Moment.epoch() },
    original_bars: Span { first: 1, last: 1 },
  }

  Correction { finding, staves: [Progress { staff, changed_in, status }] }
}

const raising = Raising { correction: "c", staff: 1, bars: Span { first: 1, last: 1 } }
const handling = Handling { correction: "c", note: none }

fn extension_to(staves: List<StaffNumber>) -> Change {
  :extended(Extension { correction: "c", staves, note: none })
}

fn true_account(was: Correction?, now: Correction?) -> Change {
  match (was, now?.status()) {
    (none, _) => :raised(raising)
    (_, some(:resolved)) => :resolved(handling)
    (_, some(:closed)) => :closed(handling)
    else => :reopened(handling)
  }
}

// The rule that `user_id` would break by replacing one correction with another, and outdating the
// parts that have the numbers in `touched`.
fn rule_against(
  user_id: Str,
  was: Correction?,
  now: Correction?,
  told: Change? = none,
  touched: [Int] = [1],
) -> Text {
  var before = with_duet()
  if was is some(correction) {
    before.corrections.insert(("s", "c"), Correction {
      ..correction,
      staves: correction.staves.map(on => Progress { ..on, changed_in: 1 }),
    })
  }

  broken_rule(before, user_id, state => {
    state.corrections.remove(("s", "c"))
    if now is some(correction) { state.corrections.insert(("s", "c"), correction) }
    revise(
      edit state,
      user_id,
      score => for number in touched { score.parts[number - 1].changed_in = 2 },
      told else true_account(was, now),
    )
  })
}

test "a correction is never removed, moved or reworded" {
  rule = "a correction is never removed, moved or reworded"
  expect rule_against("pia", slip(:open), none) == rule
  expect rule_against("pia", slip(:open), slip(:open, bar: 2)) == rule
}

test "a correction never loses a staff" {
  rule = "a correction never loses a staff"
  expect rule_against("pia", slip(:open), slip(:open, staff: 2)) == rule
  expect rule_against("pia", slip(:open), slip(:open, staff: 2), extension_to([2]), [2]) == rule
  expect rule_against("pia", on_both((:open, 1), (:open, 1)), slip(:open)) == rule
}

test "a correction is only put on its score's staves" {
  rule = "a correction is only put on its score's staves"
  expect broken_rule(with_duet(), "pia", state => {
    state.corrections.insert(("s", "c"), slip(:open, staff: 3))
    revise(edit state, "pia", _ => {}, :raised(Raising { ..raising, staff: 3 }))
  }) == rule

  var astray = slip(:open, changed_in: 1)
  astray.extend([3], 2)
  expect rule_against("pia", slip(:open), astray, extension_to([3])) == rule
}

test "each step of a correction is taken by its own role" {
  rule = "each step of a correction is taken by its own role"
  expect rule_against("pia", none, slip(:open)) == ""
  expect rule_against(each("eno", "edda"), none, slip(:open)) == rule
  expect rule_against("pia", none, slip(:closed)) == rule
  expect rule_against("eno", slip(:open), slip(:resolved)) == ""
  expect rule_against("pia", slip(:open), slip(each(:resolved, :closed))) == rule
  expect rule_against("pia", slip(:resolved), slip(:closed)) == ""
  expect rule_against("edda", slip(:resolved), slip(:closed)) == rule
  expect rule_against("eno", slip(:closed), slip(:open)) == rule
}

test "an engraver never closes a correction" {
  was = each(none, some(slip(:open)), some(slip(:resolved)))
  expect rule_against("eno", was, slip(:closed)) == "an engraver never closes a correction"
}

fn note_new_bar(edit score: Score) {
  score.renumbered_in = 2
  for edit part in score.parts { part.changed_in = 2 }
}

fn rule_against_new_bar(user_id: Str, make_edit: fn(edit Score)) -> Text {
  broken_rule(with_duet(), user_id, state => {
    state.bars.put("s", Bars(9))
    revise(edit state, user_id, make_edit, :bars_inserted(Span { first: 9, last: 9 }))
  })
}

test "only an engraver inserts or deletes bars" {
  expect rule_against_new_bar("eno", note_new_bar) == ""
  expect rule_against_new_bar(each("pia", "edda"), note_new_bar)
    == "only an engraver inserts or deletes bars"
}

test "a score knows when its bars last changed" {
  expect rule_against_new_bar("eno", _ => {}) == "a score knows when its bars last changed"
}

const signed = Stamp { revision: 2, by: "pia", at: Moment.epoch() }

// Unless it's told otherwise, the history says that the cello's part was agreed.
fn rule_against_revision(
  before: State,
  user_id: Str,
  make_edit: fn(edit Score),
  told: Change = :agreed(Agreement { part: 2 }),
) -> Text {
  broken_rule(before, user_id, state => revise(edit state, user_id, make_edit, told))
}

test "a score's title, staves and parts never change" {
  rule = "a score's title, staves and parts never change"
  expect rule_against_revision(with_duet(), "edda", score => score.parts.truncate(1)) == rule
  expect rule_against_revision(with_duet(), "edda", score => score.parts[1].staves = [1]) == rule
  expect rule_against_revision(with_duet(), "edda", score => score.staves.push("Harp")) == rule
  expect rule_against_revision(with_duet(), "edda", score => score.title = "Solo") == rule
  expect rule_against_revision(with_duet(), "edda", score => score.parts[1].name = "Oboe") == rule
}

test "every staff of a new score is in a part" {
  var score = duet()
  _ = score.parts.remove(each(0, 1))
  expect broken_rule(office(), "edda", state => state.add_score(by("edda"), "s", score, 8))
    == "every staff of a new score is in a part"
}

test "only a proofreader agrees a part" {
  expect rule_against_revision(with_duet(), "pia", score => score.parts[1].agreement = signed) == ""
  expect rule_against_revision(
    with_duet(),
    each("eno", "edda"),
    score => score.parts[1].agreement = signed,
  ) == "only a proofreader agrees a part"
}

test "a change cancels the agreement on every part that it touches" {
  rule = "a change cancels the agreement on every part that it touches"
  expect rule_against_new_bar("eno", score => score.renumbered_in = 2) == rule
  expect rule_against_raising((score, _) => score.parts[0].agreement = signed) == rule
}

test "a part is only agreed with all of its corrections closed" {
  status: Status = each(:open, :resolved, :closed)
  var before = with_duet()
  before.corrections.insert(("s", "c"), slip(status))
  expect rule_against_revision(before, "pia", score => score.parts[1].agreement = signed) == ""
  expect rule_against_revision(
    before,
    "pia",
    score => score.parts[0].agreement = signed,
    :agreed(Agreement { part: 1 }),
  )
    == if status is :closed {
      ""
    } else {
      "a part is only agreed with all of its corrections closed"
    }
}

fn with_agreed_duet() -> State {
  var state = with_duet()
  revise(edit state, "pia", score => for edit part in score.parts { part.agreement = signed })
  state
}

fn rule_against_release(before: State, user_id: Str) -> Text {
  rule_against_revision(
    before,
    user_id,
    score => score.released = Stamp { ..signed, revision: score.revision, by: user_id },
    :released,
  )
}

test "only an editor releases a score" {
  expect rule_against_release(with_agreed_duet(), "edda") == ""
  expect rule_against_release(with_agreed_duet(), each("pia", "eno"))
    == "only an editor releases a score"
}

test "a released score has every part agreed and every correction closed" {
  rule = "a released score has every part agreed and every correction closed"
  expect rule_against_release(with_duet(), "edda") == rule

  var unfinished = with_agreed_duet()
  unfinished.corrections.insert(("s", "c"), slip(each(:open, :resolved)))
  expect rule_against_release(unfinished, "edda") == rule
}

test "a released score never changes" {
  var printed = with_agreed_duet()
  revise(edit printed, "edda", score => score.released = signed)
  expect rule_against_revision(printed, "edda", score => score.released = none)
    == "a released score never changes"
}

test "a score never forgets when its bars or a part changed" {
  rule = "a score never forgets when its bars or a part changed"
  var renumbered = with_duet()
  revise(edit renumbered, "eno", note_new_bar)
  forgets_bars = each(true, false)
  expect rule == rule_against_revision(renumbered, "pia", score => {
    score.parts[1].agreement = Stamp { ..signed, revision: 3 }
    if forgets_bars { score.renumbered_in = 1 } else { score.parts[1].changed_in = 1 }
  })
}

fn bar_range(first: Int, last: Int) -> Span { Span { first, last } }

// The rule that the engraver would break by replacing the duet's bars, and recording this.
fn rule_against_bars(was: Bars, now: Bars, change: Change, deleted: Anchor? = none) -> Text {
  var before = with_duet()
  before.bars.put("s", was)
  broken_rule(before, "eno", state => {
    var score = duet()
    score.renumber(1) catch _ { panic("it has just been created") }
    state.bars.put("s", now)
    state.record(by("eno"), "s", score, change, seen: 1, deleted_bars: deleted)
  })
}

const bars_rule = "bars are only inserted and deleted, just as the history says"

test "an insertion has to be where its event says, and bring no deleted bar back" {
  var longer = Bars(8)
  longer.insert(3, 2)
  expect rule_against_bars(Bars(8), longer, :bars_inserted(bar_range(3, 4))) == ""
  for span in [bar_range(2, 3), bar_range(4, 5), bar_range(3, 3), bar_range(10, 11)] {
    expect rule_against_bars(Bars(8), longer, :bars_inserted(span)) == bars_rule
  }

  for change in [Change.bars_deleted(bar_range(3, 4)), :created(Creation { bars: 10 }), :released] {
    expect rule_against_bars(Bars(8), longer, change) == bars_rule
  }

  var shorter = Bars(8)
  shorter.delete(3, 2)
  expect rule_against_bars(shorter, Bars(8), :bars_inserted(bar_range(3, 4))) == bars_rule
}

test "a deletion has to be where its event says, which keeps the bars that went" {
  var shorter = Bars(8)
  shorter.delete(3, 2)
  (told, gone) = (Change.bars_deleted(bar_range(3, 4)), Bars(8).pin(3, 4))
  expect rule_against_bars(Bars(8), shorter, told, gone) == ""
  expect rule_against_bars(Bars(8), Bars(8), told, gone) == bars_rule
  expect rule_against_bars(Bars(8), shorter, :bars_deleted(bar_range(4, 5)), Bars(8).pin(4, 5))
    == bars_rule
  for deleted in [none, some(Bars(8).pin(3, 3)), some(Bars(8).pin(3, 5))] {
    expect rule_against_bars(Bars(8), shorter, told, deleted) == bars_rule
  }
}

test "an event is only added for a score's new revision, at the time of the change" {
  rule = "an event is only added for a score's new revision, at the time of the change"
  event = Event { by: "pia", at: Moment.epoch(), change: :agreed(Agreement { part: 2 }) }
  key = each(("s", 2), ("other", 1))
  expect broken_rule(with_duet(), "pia", state => state.history.insert(key, event)) == rule
  for (revision, at) in [(3, Moment.epoch()), (2, Moment.epoch() + 1h)] {
    expect rule == broken_rule(with_duet(), "pia", state => {
      revise(edit state, "pia", score => score.parts[1].agreement = signed, event.change)
      state.history.put(("s", revision), Event { ..event, at })
    })
  }
}

test "a correction changes just as the history says" {
  rule = "a correction changes just as the history says"
  for told in [
    Change.raised(Raising { ..raising, correction: "d" }),
    :raised(Raising { ..raising, staff: 2 }),
    :raised(Raising { ..raising, bars: bar_range(1, 2) }),
    :reopened(handling),
    :released,
  ] {
    expect rule_against("pia", none, slip(:open), told) == rule
  }

  finding = slip(:open).finding
  for false_finding in [
    slip(:open, bar: 2).finding,
    Finding { ..finding, original_bars: bar_range(2, 2) },
    Finding { ..finding, raised: Stamp { ..signed, by: "edda" } },
  ] {
    expect rule_against("pia", none, Correction { ..slip(:open), finding: false_finding }) == rule
  }

  expect rule_against("pia", slip(:resolved), slip(:closed), :reopened(handling)) == rule
  expect rule_against("pia", slip(:resolved), slip(:open), :closed(handling)) == rule
  expect rule_against("pia", slip(:resolved), slip(:open), :raised(raising)) == rule
  expect rule_against("eno", slip(:open), slip(:open), :resolved(handling)) == rule
  expect rule_against("pia", slip(:resolved), slip(:closed, changed_in: 1)) == rule
}

// A correction to both staves, each with its status and the revision in which it last changed.
fn on_both(flute: (Status, Int), cello: (Status, Int)) -> Correction {
  Correction {
    ..slip(:open),
    staves: [
      Progress { staff: 1, status: flute.0, changed_in: flute.1 },
      Progress { staff: 2, status: cello.0, changed_in: cello.1 },
    ],
  }
}

test "a raising lists all of its staves if there are several, and touches each of their parts" {
  rule = "a correction changes just as the history says"
  both = on_both((:open, 2), (:open, 2))
  truth = Change.raised(Raising { ..raising, staves: [1, 2] })
  expect rule_against("pia", none, both, truth, touched: [1, 2]) == ""
  expect rule_against("pia", none, both, truth, touched: [1])
    == "a change cancels the agreement on every part that it touches"
  expect rule_against("pia", none, both, :raised(raising), touched: [1, 2]) == rule
  expect rule_against("pia", none, slip(:open), :raised(Raising { ..raising, staves: [1] })) == rule

  staves: List<StaffNumber> = each([], [1], [2, 1], [1, 1, 2], [1, 2, 3])
  lie = Change.raised(Raising { ..raising, staves })
  expect rule_against("pia", none, both, lie, touched: [1, 2]) == rule
}

test "a step changes just the staves that its event lists, and touches just their parts" {
  rule = "a correction changes just as the history says"
  was = on_both((:resolved, 1), (:resolved, 1))
  now = on_both((:closed, 2), (:resolved, 1))
  told = Change.closed(Handling { ..handling, staves: [1] })
  expect rule_against("pia", was, now, told) == ""
  expect rule_against("eno", was, now, told) == "an engraver never closes a correction"
  expect rule_against("pia", was, now, told, touched: [1, 2])
    == "a change leaves the parts that it doesn't touch alone"
  expect rule_against("pia", was, now, :closed(Handling { ..handling, staves: [1, 2] })) == rule
  for status in Status.all {
    expect rule_against("pia", was, on_both((:closed, 2), (status, 2)), told, [1, 2]) == rule
  }
}

// An extension in revision 2 has to be of a correction that was raised before that.
fn backdated(take correction: Correction) -> Correction {
  correction.finding.raised.revision = 1
  correction
}

test "a correction gains a staff only when a proofreader extends it" {
  rule = "a correction gains a staff only when a proofreader extends it"
  was = backdated(slip(:open))
  now = backdated(on_both((:open, 1), (:open, 2)))
  expect rule_against("pia", was, now, extension_to([2]), [2]) == ""
  expect rule_against(each("eno", "edda"), was, now, extension_to([2]), [2]) == rule
  expect rule_against("pia", slip(:open), on_both((:open, 2), (:open, 2))) == rule
}

test "an extension opens just the staves that its event lists, and touches just their parts" {
  rule = "a correction changes just as the history says"
  was = backdated(slip(:closed, staff: 2))
  now = backdated(on_both((:open, 2), (:closed, 1)))
  told = extension_to([1])
  expect rule_against("pia", was, now, told) == ""
  expect rule_against("pia", was, now, told, touched: [])
    == "a change cancels the agreement on every part that it touches"
  expect rule_against("pia", was, now, told, touched: [1, 2])
    == "a change leaves the parts that it doesn't touch alone"
  expect rule_against("pia", was, backdated(on_both((:closed, 2), (:closed, 1))), told)
    == "each step of a correction is taken by its own role"

  listed: List<StaffNumber> = each([], [1], [2], [1, 2])
  all_open = backdated(on_both((:open, 2), (:open, 2)))
  expect rule_against("pia", was, now, extension_to(listed))
    == if listed == [1] { "" } else { rule }
  expect rule_against("pia", was, all_open, extension_to(listed), [1, 2]) == rule
  expect rule_against("pia", none, all_open, extension_to(listed), [1, 2]) == rule
}

test "a staff isn't closed because another was resolved" {
  was = on_both((:resolved, 1), (:open, 1))
  told = Change.closed(Handling { ..handling, staves: [1, 2] })
  expect rule_against("pia", was, on_both((:closed, 2), (:closed, 2)), told, touched: [1, 2])
    == "each step of a correction is taken by its own role"
}

test "an unclosed staff holds up its own part and the release, but no other part" {
  half_done = on_both((:closed, 1), (each(:open, :resolved), 1))
  var before = with_duet(), agreed = with_agreed_duet()
  before.corrections.insert(("s", "c"), half_done)
  agreed.corrections.insert(("s", "c"), half_done)
  flute = Change.agreed(Agreement { part: 1 })
  expect rule_against_revision(before, "pia", score => score.parts[0].agreement = signed, flute)
    == ""
  expect rule_against_revision(before, "pia", score => score.parts[1].agreement = signed)
    == "a part is only agreed with all of its corrections closed"
  expect rule_against_release(agreed, "edda")
    == "a released score has every part agreed and every correction closed"
}

test "an agreement or a release is in the history, and has its author's name" {
  rule = "an agreement or a release is in the history, and has its author's name"
  for forged in [
    Stamp { ..signed, by: "eno" },
    Stamp { ..signed, revision: 1 },
    Stamp { ..signed, at: Moment.epoch() + 1h },
  ] {
    expect rule_against_revision(with_duet(), "pia", score => score.parts[1].agreement = forged)
      == rule
  }

  agree_both = each(false, true)
  expect rule == rule_against_revision(with_duet(), "pia", score => {
    score.parts[0].agreement = signed
    if agree_both { score.parts[1].agreement = signed }
  })

  for told in [Change.agreed(Agreement { part: each(2, 3) }), :released] {
    expect rule_against_revision(with_duet(), "pia", _ => {}, told) == rule
  }

  by_edda = Stamp { ..signed, revision: 3, by: "edda" }
  expect rule_against_revision(with_agreed_duet(), "edda", score => score.released = by_edda)
    == rule
  expect rule == rule_against_revision(
    with_agreed_duet(),
    "edda",
    score => score.released = Stamp { ..by_edda, by: "pia" },
    :released,
  )
}

// The rule that would be broken by raising a correction to the agreed duet's flute, and then
// tampering with the score and the event that are saved.
fn rule_against_raising(tamper: fn(edit Score, edit Event)) -> Text {
  broken_rule(with_agreed_duet(), "pia", state => {
    finding = Finding { ..slip(:open).finding, raised: Stamp { ..signed, revision: 3 } }
    var score = state.scores.get("s") else panic("no score")
    score.touch_staves([1]) catch _ { panic("no flute") }
    var event = Event {
      by: "pia",
      at: Moment.epoch(),
      change: :raised(raising),
      canceled_agreements: [1],
      seen: 2,
    }

    tamper(edit score, edit event)
    state.corrections.insert(("s", "c"), Correction { ..slip(:open, changed_in: 3), finding })
    state.scores.put("s", score)
    state.history.insert(("s", 3), event)
  })
}

test "a change leaves the parts that it doesn't touch alone" {
  rule = "a change leaves the parts that it doesn't touch alone"
  expect rule_against_raising((_, _) => {}) == ""
  expect rule_against_raising((score, _) => score.parts[1].agreement = none) == rule
  expect rule_against_raising((score, _) => score.parts[1].changed_in = 3) == rule
  expect rule_against_raising((score, _) => score.renumbered_in = 3) == rule
}

test "an event lists just the agreements that it canceled" {
  listed: List<Int> = each([], [2], [1, 2], [1, 1], [1, 3], [0, 1])
  expect rule_against_raising((_, event) => event.canceled_agreements = listed)
    == "an event lists just the agreements that it canceled"
}

// The duet with a resolved correction to the flute's bar 1 (revision 2), after this bar of it was
// deleted (revision 3).
fn with_deleted_bar(bar: Int) -> State {
  var state = with_duet(), score = duet(), bars = Bars(8)
  state.corrections.insert(("s", "c"), slip(:resolved))
  score.touch_staves([1])
  score.renumber(2)
  bars.delete(bar, 1)
  state.bars.put("s", bars)
  state.record(by("eno"), "s", score, :bars_deleted(bar_range(bar, bar)), 2, Bars(8).pin(bar, bar))
  state
}

// The rule that would be broken by making revision 4, with an event that names `seen`.
fn rule_against_seen(before: State, user_id: Str, seen: Int?, make_edit: fn(edit State)) -> Text {
  broken_rule(before, user_id, state => {
    make_edit(edit state)
    _ = state.history.update(("s", 4), event => event.seen = seen.map(number => Revision(number)))
  })
}

fn close_slip(edit state: State) {
  state.corrections.put(("s", "c"), slip(:closed, changed_in: 4))
  revise(edit state, "pia", score => score.parts[0].changed_in = 4, :closed(handling))
}

fn extend_slip(edit state: State) {
  state.corrections.put(("s", "c"), on_both((:resolved, 2), (:open, 4)))
  revise(edit state, "pia", score => score.parts[1].changed_in = 4, extension_to([2]))
}

fn agree_cello(edit state: State) {
  stamp = Stamp { ..signed, revision: 4 }
  revise(edit state, "pia", score => score.parts[1].agreement = stamp, :agreed(Agreement {
    part: 2,
  }))
}

fn add_first_bar(edit state: State) {
  var bars = state.bars_of("s")
  bars.insert(1, 1) catch _ { panic("there's room") }
  state.bars.put("s", bars)
  revise(edit state, "eno", score => {
    score.renumbered_in = 4
    for edit part in score.parts { part.changed_in = 4 }
  }, :bars_inserted(bar_range(1, 1)))
}

test "nobody acts on something that changed after they looked" {
  rule = "nobody acts on something that changed after they looked"
  seen: Int? = each(none, some(1), some(2), some(3), some(4))
  needs_latest = if seen == 3 { "" } else { rule }
  expect rule_against_seen(with_deleted_bar(8), "pia", seen, state => agree_cello(edit state))
    == needs_latest
  expect rule_against_seen(with_deleted_bar(8), "eno", seen, state => add_first_bar(edit state))
    == needs_latest
  expect rule_against_seen(with_deleted_bar(1), "pia", seen, state => close_slip(edit state))
    == needs_latest
  expect rule_against_seen(with_deleted_bar(8), "pia", seen, state => close_slip(edit state))
    == if seen == 2 or seen == 3 { "" } else { rule }
  expect rule_against_seen(with_deleted_bar(1), "pia", seen, state => extend_slip(edit state))
    == needs_latest
  expect rule_against_seen(with_deleted_bar(8), "pia", seen, state => extend_slip(edit state))
    == if seen == 2 or seen == 3 { "" } else { rule }
}

test "a step is outdated by a step on its own staff, and not on another" {
  (flute_in, cello_in) = each((2, 3), (3, 2))
  var before = with_deleted_bar(8)
  before.corrections.put(("s", "c"), on_both((:resolved, flute_in), (:resolved, cello_in)))
  broken = rule_against_seen(before, "pia", 2, state => {
    state.corrections.put(("s", "c"), on_both((:resolved, flute_in), (:closed, 4)))
    told = Change.closed(Handling { ..handling, staves: [2] })
    revise(edit state, "pia", score => score.parts[1].changed_in = 4, told)
  })

  expect broken
    == if cello_in == 2 { "" } else { "nobody acts on something that changed after they looked" }
}

test "a release has to name the latest revision, even if that was only an agreement" {
  var before = with_agreed_duet()
  revise(edit before, "pia", score => score.parts[1].agreement = Stamp { ..signed, revision: 3 })
  seen: Int? = each(none, some(1), some(2), some(3), some(4))
  broken = rule_against_seen(before, "edda", seen, state => {
    revise(edit state, "edda", score => score.released = Stamp {
      ..signed,
      revision: 4,
      by: "edda",
    })
  })

  expect broken
    == if seen == 3 { "" } else { "nobody acts on something that changed after they looked" }
}

test "a deletion that was saved without its bars is taken to have cut every correction" {
  var state = State {}
  for at, change in [Change.bars_inserted(bar_range(1, 1)), :bars_deleted(bar_range(1, 1))] {
    state.history.insert(("s", at + 2), Event { by: "eno", at: Moment.epoch(), change })
  }

  expect state.cut_after("s", Bars(10).pin(4, 6), 1) == 3
  expect state.cut_after("s", Bars(10).pin(4, 6), 3) is none
}

// Every other change waits while a step asks this, and the step is refused if it takes too long.
test "a correction in many pieces is soon checked against deletions in many pieces" {
  set_time_limit(120s)

  // Bars that are inserted one at a time at the same place are each a piece of their own.
  var state = State {}, bars = Bars(1)
  for _ in 0..9_000 { bars.insert(1, 1) }
  anchor = bars.pin(1, 9_000)
  span = bar_range(9_001, 9_500)
  for revision in 2..=500 {
    for _ in 0..span.size() { bars.insert(span.first, 1) }
    state.history.insert(("s", revision), Event {
      by: "eno",
      at: Moment.epoch(),
      change: :bars_deleted(span),
      deleted_bars: bars.pin(span.first, span.last),
    })

    bars.delete(span.first, span.size())
  }

  limits = tasks.Limits { cpu: :total(500ms) }
  expect tasks.isolated(limits: limits, () => state.cut_after("s", anchor, 1)) is none
}
