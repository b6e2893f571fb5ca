# Score proofs

An HTTP service where proofreaders pin corrections to places in a musical score, engravers fix them,
and printing waits until every instrument's part is agreed.

## Running it
    stet build
    ADMIN_NAME=ada ADMIN_PASSWORD='a long password' tmp/main

It listens on `HOST` and `PORT` (127.0.0.1:8080), and keeps its data in the folder `DATA` (data/).
The admin is an editor who also invites and dismisses everyone else.

## A first session
    api=127.0.0.1:8080
    field() { python3 -c "import json, sys; print(json.load(sys.stdin)['$1'])"; }
    log_in() { curl -s $api/login --json '{"name":"'$1'","password":"a long password"}' | field token; }
    post() { curl -s -H "Authorization: Bearer $1" $api$2 --json "$3"; echo; }
    hire() {
      code=$(post $ada /people '{"name":"'$1'","role":"'$2'"}' | field code)
      curl -s $api/join --json '{"code":"'$code'","password":"a long password"}'
      log_in $1
    }
    ada=$(log_in ada); pia=$(hire pia proofreader); eno=$(hire eno engraver)

    score=/scores/$(post $ada /scores '{"title":"Air","bars":32,"staves":["Flute"],
      "parts":[{"name":"Flute","staves":[1]}]}' | field id)
    slip=$score/corrections/$(post $pia $score/corrections '{"revision":1,"staff":1,
      "first_bar":4,"last_bar":6,"text":"Add a slur"}' | field id)
    post $eno $score/bars/insert '{"revision":2,"at":1,"count":2}'
    post $eno $slip/resolve '{"revision":3,"note":"Slur added"}'    # It's at bars 6 to 8 now.
    post $pia $slip/close '{"revision":4}'
    post $pia $score/parts/1/agree '{"revision":5}'
    post $ada $score/release ''

## The API
Send the token from `/login` as `Authorization: Bearer TOKEN`. Everyone who is signed in can read
everything. Bars, staves and parts are numbered from 1.

| Request | Who | Body |
|-|-|-|
| `POST /scores` | editor | `title`, `bars`, `staves` (names), `parts` (each a `name` and staff numbers in `staves`) |
| `POST /scores/:id/corrections` | proofreader | `revision`, `staff`, `first_bar`, `last_bar`, `text` |
| `POST /scores/:id/corrections/:id/resolve` | engraver | `revision`, and perhaps a `note` |
| `POST /scores/:id/corrections/:id/close`, `…/reopen` | proofreader | the same |
| `POST /scores/:id/bars/insert`, `…/delete` | engraver | `revision`, `at` (the first new or deleted bar), `count` |
| `POST /scores/:id/parts/:number/agree` | proofreader | `revision` |
| `POST /scores/:id/release` | editor | |
| `GET /scores`, `/scores/:id` | all | |
| `GET /scores/:id/corrections`, `…/:id` | all | Filter the list by `?part=`, `?staff=` or `?status=` |
| `GET /scores/:id/history`, `/scores/:id/corrections/:id/history` | all | |
| `GET /me`, `/people`, `POST /logout` | all | |
| `POST /me/password` | all | `old_password`, `password` |
| `POST /people` | admin | `name`, `role`. The reply has a `code` to hand over |
| `DELETE /people/:id` | admin | |
| `POST /join` | anyone | `code`, `password` |
| `POST /login` | anyone | `name`, `password` |
| `GET /healthz` | anyone | |

- **Revisions.** Each change makes a new revision of its score. In a request, `revision` is the one
  that you were reading. You get 409 `stale` if what you're acting on has changed since: the bar
  numbers, the correction or the part. A correction changes when it takes a step or loses a bar,
  but not when it only moves. Other people's work elsewhere doesn't get in your way.
- **Where a correction is.** Its `bars` is a list of ranges in today's numbers. If two bars are
  inserted at 5, a correction at 4–6 is at 4 and 7–8.
- **Deleted bars.** A correction keeps the bars that it has left, and `deleted_bars` counts the
  rest. With none left, it still has to be resolved and closed. `original_bars` says where it began.
- **Agreement.** A part can be agreed once its corrections are closed. Raising or reopening a
  correction cancels agreement on the parts that have its staff, and editing bars cancels it on all.
- **History** has an event for each revision, oldest first: who did what and when, in the bar
  numbers of the time, and which agreements that canceled.
- **Lists** of scores, corrections and events have `items` and `next`. Pass `next` as `?from=` until
  it's null. `?limit=` is up to 200.
- **Errors** look like `{"error":"stale","message":"…"}`. To retry a change safely, send it with an
  `Idempotency-Key` header.
- **Sizes.** A score has up to 10,000 bars, 200 staves and 200 parts. A title or a staff's or part's
  name has up to 200 characters, and a correction or a note 4,000.

## What's proved
For every route, and checked again before each change is saved:
- An engraver never closes a correction. Only the role in the table above can create, raise,
  resolve, close, reopen, edit bars, agree or release, and nobody's role changes.
- A score is released only with every part agreed and every correction closed, and then never
  changes.
- A change to bars or to a correction cancels agreement on every part that it touches.
- A correction is never removed, reworded or pinned somewhere else.
- Each change to a score adds an event under its author's name, and no event is edited or removed.

For the functions that do the work:
- A correction is pinned to exactly the bars asked for, and never by outdated numbers. Through any
  insertion or deletion it points at just those of them that remain, and is shown at their numbers.
- A correction leaves the agreement on other parts alone.
- A part isn't agreed if it changed after the revision that the proofreader names.
- A score that's fit to print can be released.

The proofs trust the server library's store and sign-in.

## What's only tested
That the routes pass the right values to those functions; refusing to agree a part with unclosed
corrections; refusing an outdated step on a correction; what events and lists say; accounts; and
behavior under races, crashes and disk faults. src/paper.tests compares the server with a
pencil-and-paper model, and test/largest.py runs the largest score through the built program.
