# Score proofs

An HTTP service where proofreaders pin corrections to places in a musical score, engravers fix them,
and printing waits until every instrument's part is agreed.

## Running it
    stet build
    ADMIN_NAME=ada ADMIN_PASSWORD='a long password' tmp/main

It listens on `HOST` and `PORT` (127.0.0.1:8080), and keeps its data in the folder `DATA` (data/).
The admin is an editor who also invites and dismisses everyone else. Back up the data before an
upgrade, since an older build refuses to start on data with fields that it doesn't know.

### Replacing the admin
If the admin leaves, or their password is lost or stolen, stop the server. Start it with a name that
nobody here has had, even in an invitation:

    ADMIN_NAME=bea ADMIN_PASSWORD='another long password' tmp/main

Before it serves a request, that adds bea and dismisses every earlier admin for good. Their work
stands under their names. No request can dismiss an admin.

Then log in as bea, and check that `/people` shows the old admin as `dismissed`. If the name had been
used, or the password was refused, the server still starts, and the old admin is still in charge.

After a theft, look through the rest of `/people` too. Everyone whom the old admin invited stays,
whether or not they've joined, so dismiss anyone whom the thief may have invited. That includes a
colleague who hadn't joined by then, since the thief could have made a new code for their name.

## A first session
    api=127.0.0.1:8080
    field() { python3 -c "import json, sys; print(json.load(sys.stdin)['$1'])"; }
    log_in() { curl -s $api/login --json '{"name":"'$1'","password":"a long password"}' | field token; }
    post() { curl -s -H "Authorization: Bearer $1" $api$2 --json "$3"; echo; }
    hire() {
      code=$(post $ada /people '{"name":"'$1'","role":"'$2'"}' | field code)
      curl -s $api/join --json '{"code":"'$code'","password":"a long password"}'
      log_in $1
    }
    ada=$(log_in ada); pia=$(hire pia proofreader); eno=$(hire eno engraver)

    score=/scores/$(post $ada /scores '{"title":"Air","bars":32,"staves":["Flute"],
      "parts":[{"name":"Flute","staves":[1]}]}' | field id)
    slip=$score/corrections/$(post $pia $score/corrections '{"revision":1,"staff":1,
      "first_bar":4,"last_bar":6,"text":"Add a slur"}' | field id)
    post $eno $score/bars/insert '{"revision":2,"at":1,"count":2}'
    post $eno $slip/resolve '{"revision":3,"note":"Slur added"}'    # It's at bars 6 to 8 now.
    post $pia $slip/close '{"revision":4}'
    post $pia $score/parts/1/agree '{"revision":5}'
    post $ada $score/release '{"revision":6}'

## The API
Send the token from `/login` as `Authorization: Bearer TOKEN`. Everyone who is signed in can read
everything. Bars, staves and parts are numbered from 1.

| Request | Who | Body |
|-|-|-|
| `POST /scores` | editor | `title`, `bars`, `staves` (names), `parts` (each a `name` and staff numbers in `staves`) |
| `POST /scores/:id/corrections` | proofreader | `revision`, `staff`, `first_bar`, `last_bar`, `text` |
| `POST /scores/:id/corrections/:id/resolve` | engraver | `revision`, and perhaps a `note` |
| `POST /scores/:id/corrections/:id/close`, `…/reopen` | proofreader | the same |
| `POST /scores/:id/bars/insert`, `…/delete` | engraver | `revision`, `at` (the first new or deleted bar), `count` |
| `POST /scores/:id/parts/:number/agree` | proofreader | `revision` |
| `POST /scores/:id/release` | editor | `revision` |
| `GET /scores`, `/scores/:id` | all | |
| `GET /scores/:id/corrections`, `…/:id` | all | Filter the list by `?part=`, `?staff=` or `?status=` |
| `GET /scores/:id/history`, `/scores/:id/corrections/:id/history` | all | |
| `GET /me`, `/people`, `POST /logout` | all | |
| `POST /me/password` | all | `old_password`, `password` |
| `POST /people` | admin | `name`, `role`. The reply has a `code` to hand over |
| `DELETE /people/:id` | admin | |
| `POST /join` | anyone | `code`, `password` |
| `POST /login` | anyone | `name`, `password` |
| `GET /healthz` | anyone | |

- **Revisions.** Each change makes a new revision of its score. In a request, `revision` is the one
  that you were reading. You get 409 `stale` if what you're acting on has changed since: the bar
  numbers, the correction or the part. A correction changes when it takes a step or loses a bar,
  but not when it only moves. Other people's work elsewhere doesn't get in your way. But a release
  is about the whole score, so it has to name the latest revision, even if that's just an agreement.
- **Where a correction is.** Its `bars` is a list of ranges in today's numbers. If two bars are
  inserted at 5, a correction at 4–6 is at 4 and 7–8.
- **Deleted bars.** A correction keeps the bars that it has left, and `deleted_bars` counts the
  rest. With none left, it still has to be resolved and closed. `original_bars` says where it began.
- **Agreement.** A part can be agreed once its corrections are closed. Raising or reopening a
  correction cancels agreement on the parts that have its staff, and editing bars cancels it on all.
- **History** has an event for each revision, oldest first: who did what and when, in the bar
  numbers of the time, and which agreements that canceled.
- **Lists** of scores, corrections and events have `items` and `next`. Pass `next` as `?from=` until
  it's null. `?limit=` is up to 200.
- **Errors** look like `{"error":"stale","message":"…"}`. To retry a change safely, send it with an
  `Idempotency-Key` header.
- **Sizes.** A score has up to 10,000 bars, 200 staves and 200 parts. A title or a staff's or part's
  name has up to 200 characters, and a correction or a note 4,000.

## What's proved
For every route, and checked again before each change is saved (`State.rules`):
- An engraver never closes a correction. Only the role in the table above can create, raise,
  resolve, close, reopen, edit bars, agree or release, and nobody's role changes.
- A correction is never removed, reworded or pinned somewhere else. Bars are only inserted and
  deleted: they're never reordered, and a deleted one never comes back.
- A part is agreed only with its corrections closed. A score is released only with every part agreed
  and every correction closed, and then never changes.
- A change to bars or to a correction cancels agreement on every part that it touches, and nothing
  else cancels an agreement.
- Nothing is raised, stepped, inserted, deleted or agreed on a revision that's outdated for it. A
  score is released only on its latest revision.
- Each change to a score adds one event, with its author and time, that says what happened and which
  agreements that canceled. No event is edited or removed. The name on a correction, an agreement or
  a release is its caller's.
- Every staff is in a part, and a correction is raised on one of its score's staves. A score's
  title, staves and parts never change.

For every route, but not checked as the server runs, so only of data that has followed these rules
from the start:
- Through any change, a correction points at just those of its bars that remain.
- No agreed part or released score ever has an unclosed correction.
- When a request is carried out, the history has no event after the revision that it names which
  changed what it acts on. A deletion changes just the corrections that lose a bar to it. For a
  release, there's no later event at all.

For the function behind each of creating, raising, stepping, editing bars, agreeing and releasing:
- It succeeds if the request is valid and up to date, and refuses it otherwise.
- It records what was asked for: the score, revision, bars, staff, text, step, note and part.

And a correction that's shown by itself has its status, its score's latest revision, and the numbers
that its bars have in that revision. For one in a list, that's only tested.

The function that dismisses earlier admins, if it succeeds, has had the library disable every admin
but the successor that it's given, and nobody else. That a start calls it for the new admin, in the
change that adds them, is only tested. The compiler checks that no route uses a permission that would
cover an admin, and that nothing calls the library to enable an account or change its rank.

### Where the proofs stop
- They trust the server library's store and sign-in.
- They don't rule out a panic or a timeout. A change that meets one is saved whole or not at all.
- The rules see the revision that an event records, and not the request. That it's the one that was
  sent is proved of today's functions, so a new route needs that claim too.
- They end at what's saved. Apart from those three fields of a correction, they don't cover a reply.

## What's only tested
That each URL reaches the right function with the request's values, and lets in its own role; which
status and code a refusal has; what replies, lists and pages of history show; the rest of accounts,
including that a replaced admin stays out and that a start always leaves a working one; and behavior
under races, crashes and disk faults.

src/paper.tests compares the server with a pencil-and-paper model. Six people work on two scores,
often from outdated revisions, and it checks each exact refusal, both scores after every request,
and every history after a restart. src/state.tests breaks each of the checked rules on purpose, and
test/largest.py runs the largest score through the built program. slow/worn.py, which is run by
hand, checks that requests stay quick after 130,000 edits to a score's bars. test/upgrade.py starts
the built program on data from an earlier build, with two admins and a released score.
