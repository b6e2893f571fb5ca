// What clients are sent. These have their own types, so that what's stored can change without
// changing the API. They reuse only plain values, such as a `Span` or a `Status`.
import json { Json }
import server/http
import server/members { Members }
import ./bars { Bars }
import ./correction { Correction, Status }
import ./history { Change, Event, Extension, Handling, Raising, Stamp }
import ./score { Score, StaffNumber }
import ./spans { covers, Span }
import ./state { State }

data StampView { revision: Int, by: Text, at: Moment }

fn stamp_view(state: State, stamp: Stamp) -> StampView {
  StampView { revision: stamp.revision, by: state.person(stamp.by).name, at: stamp.at }
}

data AgreementView { revision: Int, by: Text, at: Moment, by_dismissed: Bool = false }
AgreementView is Json { omits_defaults = true }

// A dismissed proofreader's agreement counts, but they may have been a thief. So it's marked for as
// long as the editor can still do something about it.
fn agreement_view(state: State, accounts: Members, score: Score, stamp: Stamp) -> AgreementView {
  StampView { revision, by, at } = stamp_view(state, stamp)
  by_dismissed = score.released is none and accounts.get(stamp.by)?.disabled == true
  AgreementView { revision, by, at, by_dismissed }
}

data StaffView { number: Int, name: Text }

data PartView {
  number: Int,
  name: Text,
  staves: List<Int>,
  unclosed_corrections: Int,
  agreed: AgreementView?,
}

PartView is Json { writes_null = true }

pub data ScoreView {
  id: Text,
  title: Text,
  revision: Int,
  bars: Int,
  staves: List<StaffView>,
  parts: List<PartView>,
  released: StampView?,
}

pub ScoreView is Json { writes_null = true }

pub fn score_view(state: State, accounts: Members, id: Str) -> ScoreView {
  score = state.score(id)
  unclosed = state.unclosed_by_part(id, score.parts)
  var staves = List<StaffView>(), parts = List<PartView>()
  for at, name in score.staves { staves.push(StaffView { number: at + 1, name }) }
  for at, part in score.parts {
    parts.push(PartView {
      number: at + 1,
      name: part.name,
      staves: part.staves.map(staff => Int(staff)),
      unclosed_corrections: unclosed[at],
      agreed: part.agreement.map(stamp => agreement_view(state, accounts, score, stamp)),
    })
  }

  ScoreView {
    id,
    title: score.title,
    revision: score.revision,
    bars: state.bars_of(id).count(),
    staves,
    parts,
    released: score.released.map(stamp => stamp_view(state, stamp)),
  }
}

data ProgressView { staff: Int, status: Status }

pub data CorrectionView is Json {
  id: Text,
  revision: Int,  // the score's, which is the one that `bars` is numbered by
  status: Status,
  staff: Int,
  staves: List<ProgressView>,
  bars: List<Span>,
  deleted_bars: Int,
  text: Text,
  raised: StampView,
  original_bars: Span,
}

pub fn find_correction(state: State, score_id: Str, id: Str) -> CorrectionView {
  // Its reader will name this revision when they act on these bars and these statuses.
  claim if succeeds {
    state.scores.row(score_id)?.revision == result.revision
      and state.corrections.row((score_id, id)) is some(saved)
      and result.status == saved.status()
      and result.staves.size == saved.staves.size
      and (every at, on in saved.staves {
        result.staves[at].staff == on.staff and result.staves[at].status == on.status
      })
      and state.bars.row(score_id) is some(bars)
      and every number: Int {
        covers(result.bars, number) == bars.points_at(saved.finding.anchor, number)
      }
  }

  correction = state.correction(score_id, id)
  correction_view(state, state.score(score_id), state.bars_of(score_id), id, correction)
}

pub fn correction_view(
  state: State,
  score: Score,
  bars: Bars,
  id: Str,
  correction: Correction,
) -> CorrectionView {
  claim every number: Int {
    covers(result.bars, number) == bars.points_at(correction.finding.anchor, number)
  }

  finding = correction.finding
  place = bars.locate(finding.anchor)
  CorrectionView {
    id,
    revision: score.revision,
    status: correction.status(),
    staff: correction.lowest_staff(),
    staves: correction.staves.map(on => ProgressView { staff: on.staff, status: on.status }),
    deleted_bars: finding.original_bars.size() - place.sum(span => span.size()),
    bars: place,
    text: finding.text,
    raised: stamp_view(state, finding.raised),
    original_bars: finding.original_bars,
  }
}

data CreationView { bars: Int }
data RaisingView { correction: Text, staff: Int, staves: List<StaffNumber>?, bars: Span }
data HandlingView { correction: Text, staves: List<StaffNumber>?, note: Text? }
data AgreeingView { part: Int }

type ChangeView =
  | created(CreationView)
  | raised(RaisingView)
  | extended(HandlingView)
  | resolved(HandlingView)
  | closed(HandlingView)
  | reopened(HandlingView)
  | bars_inserted(Span)
  | bars_deleted(Span)
  | agreed(AgreeingView)
  | released

ChangeView is Json { tag = :member("type") }

fn handling_view(handling: Handling) -> HandlingView {
  HandlingView { correction: handling.correction, staves: handling.staves, note: handling.note }
}

fn change_view(change: Change) -> ChangeView {
  match change {
    :created(creation) => :created(CreationView { bars: creation.bars })
    :raised(Raising { correction, staff, staves, bars }) =>
      :raised(RaisingView { correction, staff, staves, bars })
    :extended(Extension { correction, staves, note }) =>
      :extended(HandlingView { correction, staves, note })
    :resolved(handling) => :resolved(handling_view(handling))
    :closed(handling) => :closed(handling_view(handling))
    :reopened(handling) => :reopened(handling_view(handling))
    :bars_inserted(span) => :bars_inserted(span)
    :bars_deleted(span) => :bars_deleted(span)
    :agreed(agreement) => :agreed(AgreeingView { part: agreement.part })
    :released => :released
  }
}

pub data EventView is Json {
  revision: Int,
  by: Text,
  at: Moment,
  change: ChangeView,
  canceled_agreements: List<Int>,
}

pub fn event_view(state: State, revision: Int, event: Event) -> EventView {
  EventView {
    revision,
    by: state.person(event.by).name,
    at: event.at,
    change: change_view(event.change),
    canceled_agreements: event.canceled_agreements,
  }
}

type PageSize = Int where 1 <= it <= 200
pub data Paging { from: Text = "", limit: PageSize = 50 }
pub Paging is http.Query

// One page of a list. To get the following page, a client passes `next` as `from`.
pub data Page<Item> { items: List<Item>, next: Text? }
pub Page<Item: Json> is Json { writes_null = true }
