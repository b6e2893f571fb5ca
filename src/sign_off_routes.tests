import tasks
import server/scenarios { Reply, kill, start }
import ./office { air, bar_edit, dismiss, duet, finding, hire, refusal, seen, trio, with_office }

with scenarios

test "a proofreader agrees a part once its corrections are closed" {
  with_office(o => {
    path = o.raise([3], 1, 2)
    expect o.editor.get(o.score).int_at("parts.2.unclosed_corrections") == 1
    expect o.agree(1).text_at("parts.0.agreed.by") == "pia"
    expect refusal(o.agree(3)) == "409 unclosed_corrections"
    _ = o.step(path, "resolve")
    expect refusal(o.agree(3)) == "409 unclosed_corrections"
    _ = o.step(path, "close")
    expect o.agree(3).status() == 200 and o.agreed() == [1, 3]
    expect refusal(o.agree(3)) == "409 already_agreed"
    expect o.agree(4).status() == 404
    for client in [o.engraver, o.editor] {
      expect refusal(client.post("{o.score}/parts/2/agree", seen(o.revision()))) == "403 wrong_role"
    }
  })
}

test "raising or reopening a correction cancels agreement on the parts that have its staff" {
  with_office(o => {
    path = o.raise([2], 1, 1)
    for step in ["resolve", "close"] { _ = o.step(path, step) }
    for part in 1..=3 { _ = o.agree(part) }
    shared_staff = o.raise([1], 1, 1)
    expect o.agreed() == [3]
    expect o.editor.get("{shared_staff}/history").json_at("items.0.canceled_agreements") == "[1,2]"
    _ = o.step(path, "reopen")
    expect o.agreed() == []
  })
}

test "inserting or deleting a bar cancels every agreement" {
  with_office(o => {
    for part in 1..=3 { _ = o.agree(part) }
    expect o.edit_bars(each("insert", "delete"), 10, 1).status() == 200
    expect o.agreed() == []
  })
}

test "nobody agrees a part that changed after they looked" {
  with_office(o => {
    path = o.raise([2], 1, 1)
    for step in ["resolve", "close"] { _ = o.step(path, step) }
    expect refusal(o.proofreader.post("{o.score}/parts/3/agree", seen(1))) == "409 stale"
    expect o.proofreader.post("{o.score}/parts/1/agree", seen(1)).status() == 200

    looked = o.revision()
    _ = o.edit_bars("insert", 11, 1)
    expect refusal(o.proofreader.post("{o.score}/parts/2/agree", seen(looked))) == "409 stale"
  })
}

test "when agreeing a part races a correction to it, the part doesn't end up agreed" {
  with_office(o => {
    replies = simulate(only: [], () => tasks.map_index(2, i => if i == 0 {
      o.proofreader.post("{o.score}/parts/3/agree", seen(1))
    } else {
      o.proofreader.post("{o.score}/corrections", finding([3], 5, 5))
    }))

    expect o.agreed() == []
    last = o.editor.get("{o.score}/corrections/{replies[1].text_at("id")}/history")
    if replies[0].status() == 200 {
      expect last.json_at("items.0.canceled_agreements") == "[3]"
    } else {
      expect refusal(replies[0]) == "409 stale" and o.revision() == 2
    }
  })
}

test "an editor releases a score once every part is agreed as it stands" {
  with_office(o => {
    other = o.editor.post("/scores", trio).text_at("id")
    expect o.proofreader.post("/scores/{other}/corrections", finding([1], 1, 1)).status() == 201
    for part in 1..=3 {
      expect refusal(o.release()) == "409 parts_not_agreed"
      _ = o.agree(part)
    }

    // Deleting a correction's bar doesn't get rid of it.
    path = o.raise([2], 10, 10)
    _ = o.edit_bars("delete", 10, 1)
    expect refusal(o.release()) == "409 unclosed_corrections"
    for step in ["resolve", "close"] { _ = o.step(path, step) }
    expect refusal(o.release()) == "409 parts_not_agreed"

    for part in 1..=3 { _ = o.agree(part) }
    for client in [o.proofreader, o.engraver] {
      expect refusal(client.post("{o.score}/release", seen(o.revision()))) == "403 wrong_role"
    }

    expect o.release().text_at("released.by") == "ada"
    expect o.editor.get("/scores").json_at("items.0.is_released") == "true"
  })
}

test "an editor can't release a score that was cut and agreed again after they looked" {
  with_office(air, o => {
    _ = o.agree(1)
    _ = o.edit_bars("delete", 9, 8)
    agreed = o.agree(1)
    expect refusal(o.release_at(each(2, 3))) == "409 stale"
    expect refusal(o.release_at(5)) == "400 no_such_revision"
    for body in ["", `{}`, seen(0)] {
      reply = o.editor.post("{o.score}/release", body)
      expect reply.status() == 400
      expect reply.body == o.proofreader.post("{o.score}/parts/1/agree", body).body
    }

    expect o.revision() == 4 and o.editor.get(o.score).body == agreed.body
    expect agreed.json_at("released") == "null"

    printed = o.release_at(4)
    expect printed.status() == 200 and printed.int_at("bars") == 24
    expect printed.text_at("released.by") == "ada" and printed.int_at("released.revision") == 5
  })
}

test "a release is refused for its role, a released score, its revision and then its parts" {
  with_office(air, o => {
    expect refusal(o.release_at(1)) == "409 parts_not_agreed"
    expect refusal(o.release_at(2)) == "400 no_such_revision"
    _ = o.agree(1)
    expect refusal(o.release_at(1)) == "409 stale"
    expect refusal(o.proofreader.post("{o.score}/release", seen(1))) == "403 wrong_role"
    expect o.release_at(2).status() == 200
    expect refusal(o.release_at(each(1, 4))) == "409 released"
    expect refusal(o.proofreader.post("{o.score}/release", seen(1))) == "403 wrong_role"
  })
}

test "a release is refused for its revision before its unclosed corrections" {
  with_office(air, o => {
    _ = o.raise([1], 4, 6)
    expect refusal(o.release_at(1)) == "409 stale"
    expect refusal(o.release_at(2)) == "409 unclosed_corrections"
  })
}

test "nothing changes after a release" {
  with_office(o => {
    path = o.raise([1], 1, 1)
    for step in ["resolve", "close"] { _ = o.step(path, step) }
    for part in 1..=3 { _ = o.agree(part) }
    printed = o.release()
    for reply in [
      o.release(),
      o.agree(1),
      o.step(path, "reopen"),
      o.edit_bars("insert", 1, 1),
      o.edit_bars("delete", 1, 1),
      o.proofreader.post("{o.score}/corrections", finding([1], 1, 1)),
    ] {
      expect refusal(reply) == "409 released"
    }

    expect o.editor.get(o.score).body == printed.body
  })
}

test "when a release races a correction and a new bar, it succeeds only if they don't" {
  with_office(o => {
    for part in 1..=3 { _ = o.agree(part) }
    replies = simulate(only: [], () => tasks.map_index(3, i => match i {
      0 => o.release_at(4)
      1 => o.proofreader.post("{o.score}/corrections", finding([1], 5, 5))
      else => o.engraver.post("{o.score}/bars/insert", bar_edit(1, 1, 1))
    }))

    was_changed = replies[1].status() == 201 or replies[2].status() == 200
    expect replies[0].status() == if was_changed { 409 } else { 200 }
    expect (o.editor.get(o.score).json_at("released") == "null") == was_changed
  })
}

test "when a release races a deletion and a new agreement, only the bars that were seen are printed" {
  with_office(air, o => {
    _ = o.agree(1)
    replies = simulate(only: [], () => tasks.map_index(3, i => match i {
      0 => o.engraver.post("{o.score}/bars/delete", bar_edit(9, 8, 2))
      1 => o.proofreader.post("{o.score}/parts/1/agree", seen(3))
      else => o.release_at(2)
    }))

    shown = o.editor.get(o.score)
    if replies[2].status() == 200 {
      expect shown.int_at("bars") == 32 and shown.int_at("released.revision") == 3
    } else {
      expect refusal(replies[2]) == "409 stale"
      expect shown.int_at("bars") == 24 and shown.json_at("released") == "null"
    }
  })
}

fn has_mark(shown: Reply, part: Int) -> Bool {
  shown.json_at("parts.{part - 1}.agreed").contains("by_dismissed")
}

test "an agreement is marked once its proofreader is dismissed, and can be undone" {
  with_office(duet, o => {
    tim = hire(o.editor, "tim", "proofreader")
    path = o.raise([1], 4, 6)
    _ = o.step(path, "resolve")
    expect tim.post("{path}/close", seen(3)).status() == 200
    expect tim.post("{o.score}/parts/1/agree", seen(4)).status() == 200
    expect not has_mark(o.agree(2), 1)
    dismiss(o.editor, "tim")

    shown = o.editor.get(o.score)
    expect shown.int_at("revision") == 6 and shown.text_at("parts.0.agreed.by") == "tim"
    expect has_mark(shown, 1) and not has_mark(shown, 2)
    expect shown.json_at("parts.0.agreed.by_dismissed") == "true"
    history = o.editor.get("{o.score}/history")
    expect history.int_at("items.size") == 6 and not history.contains("by_dismissed")
    kill()
    start([])
    expect o.editor.get(o.score).body == shown.body

    expect o.step(path, "reopen").int_at("revision") == 7 and o.agreed() == [2]
  })
}

test "a retry gets its first reply, even after a dismissal and a restart" {
  with_office(duet, o => {
    tim = hire(o.editor, "tim", "proofreader")
    expect tim.post("{o.score}/parts/1/agree", seen(1)).status() == 200
    (keyed, agree) =
      (o.proofreader.with_header("idempotency-key", "oboe"), "{o.score}/parts/2/agree")
    first = keyed.post(agree, seen(2))
    dismiss(o.editor, "tim")
    kill()
    start([])

    retried = keyed.post(agree, seen(2))
    expect retried.status() == 200 and retried.body == first.body
    expect not has_mark(retried, 1) and has_mark(o.editor.get(o.score), 1)
    expect refusal(keyed.post(agree, seen(3))) == "409 key_reused"
    expect refusal(o.proofreader.post(agree, seen(2))) == "409 already_agreed"
    expect o.revision() == 3
  })
}

test "a marked agreement still counts, and a released score has no marks" {
  with_office(duet, o => {
    tim = hire(o.editor, "tim", "proofreader")
    expect tim.post("{o.score}/parts/1/agree", seen(1)).status() == 200
    dismiss(o.editor, "tim")
    agreed = o.agree(2)
    expect has_mark(agreed, 1) and not has_mark(agreed, 2)

    printed = o.release()
    expect printed.int_at("revision") == 4 and not printed.contains("by_dismissed")
    dismiss(o.editor, "pia")
    expect o.editor.get(o.score).body == printed.body
  })
}
