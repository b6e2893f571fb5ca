import tasks
import server/scenarios
import ./office { bar_edit, finding, refusal, with_office }

with scenarios

test "corrections follow their music when bars are inserted" {
  with_office(o => {
    (earlier, across, later) = (o.raise([1], 2, 4), o.raise([2], 4, 6), o.raise([3], 5, 10))
    expect o.edit_bars("insert", 5, 2).int_at("bars") == 12
    expect o.editor.get(earlier).json_at("bars") == `[{"first":2,"last":4}]`
    expect o.editor.get(across).json_at("bars") == `[{"first":4,"last":4},{"first":7,"last":8}]`
    expect o.editor.get(later).json_at("bars") == `[{"first":7,"last":12}]`
    expect o.editor.get(later).json_at("original_bars") == `{"first":5,"last":10}`
    expect o.editor.get("{o.score}/history").json_at("items.4.change")
      == `{"type":"bars_inserted","first":5,"last":6}`
  })
}

test "a correction stays open when its bars are deleted, and says how many it has lost" {
  with_office(o => {
    (cut, gone) = (o.raise([1], 3, 7), o.raise([1], 4, 5))
    expect o.edit_bars("delete", 4, 2).int_at("bars") == 8
    expect o.editor.get(cut).json_at("bars") == `[{"first":3,"last":5}]`
    expect o.editor.get(cut).int_at("deleted_bars") == 2
    shown = o.editor.get(gone)
    expect shown.json_at("bars") == "[]" and shown.int_at("deleted_bars") == 2
    expect shown.text_at("status") == "open"
  })
}

test "only an engraver edits bars, and only those that there are" {
  with_office(o => {
    for kind in ["insert", "delete"] {
      for client in [o.proofreader, o.editor] {
        expect refusal(client.post("{o.score}/bars/{kind}", bar_edit(1, 1, 1))) == "403 wrong_role"
      }
    }

    expect refusal(o.edit_bars("insert", 12, 1)) == "400 no_such_bars"
    expect refusal(o.edit_bars("insert", 1, 9_991)) == "409 too_many_bars"
    expect refusal(o.edit_bars("delete", 10, 2)) == "400 no_such_bars"
    expect refusal(o.edit_bars("delete", 1, 10)) == "409 no_bars_left"
    expect o.edit_bars("delete", 1, 0).status() == 400
    expect o.revision() == 1
  })
}

test "bar numbers from before an insertion are refused, but other changes don't outdate them" {
  with_office(o => {
    path = "{o.score}/corrections"
    _ = o.raise([1], 1, 1)
    expect o.proofreader.post(path, finding([1], 5, 5, revision: 1)).status() == 201
    expect o.engraver.post("{o.score}/bars/insert", bar_edit(1, 1, revision: 1)).status() == 200
    expect refusal(o.proofreader.post(path, finding([1], 5, 5, revision: 3))) == "409 stale"
    expect refusal(o.engraver.post("{o.score}/bars/delete", bar_edit(5, 1, revision: 3)))
      == "409 stale"
    expect refusal(o.proofreader.post(path, finding([1], 5, 5, revision: 5)))
      == "400 no_such_revision"
  })
}

test "a correction that races an insertion lands on the bar that was meant, or is refused" {
  with_office(o => {
    replies = simulate(only: [], () => tasks.map_index(2, i => if i == 0 {
      o.proofreader.post("{o.score}/corrections", finding([1], 5, 5))
    } else {
      o.engraver.post("{o.score}/bars/insert", bar_edit(1, 2, 1))
    }))

    expect replies[1].status() == 200
    listed = o.editor.get("{o.score}/corrections")
    if replies[0].status() == 201 {
      expect listed.json_at("items.0.bars") == `[{"first":7,"last":7}]`
    } else {
      expect refusal(replies[0]) == "409 stale" and listed.int_at("items.size") == 0
    }
  })
}
