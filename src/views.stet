// What clients are sent. These have their own types, so that what's stored can change without
// changing the API.
import json { Json }
import ./history { Change, Event }
import ./state { State }

data StaffView { number: Int, name: Text }
data PartView { number: Int, name: Text, staves: List<Int> }

pub data ScoreView {
  id: Text,
  title: Text,
  revision: Int,
  bars: Int,
  staves: List<StaffView>,
  parts: List<PartView>,
}

pub ScoreView is Json { writes_null = true }

pub fn score_view(state: State, id: Str) -> ScoreView {
  score = state.score(id)
  var staves = List<StaffView>(), parts = List<PartView>()
  for at, name in score.staves { staves.push(StaffView { number: at + 1, name }) }
  for at, part in score.parts {
    parts.push(PartView {
      number: at + 1,
      name: part.name,
      staves: part.staves.map(staff => Int(staff)),
    })
  }

  ScoreView {
    id,
    title: score.title,
    revision: score.revision,
    bars: state.bars_of(id).count(),
    staves,
    parts,
  }
}

pub data EventView is Json { revision: Int, by: Text, at: Moment, change: Change }

pub fn event_view(state: State, revision: Int, event: Event) -> EventView {
  EventView { revision, by: state.person(event.by).name, at: event.at, change: event.change }
}

pub type PageSize = Int where 1 <= it <= 200

// One page of a list. To get the following page, a client passes `next` as `from`.
pub data Page<Item> { items: List<Item>, next: Text? }
pub Page<Item: Json> is Json { writes_null = true }
