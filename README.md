# Score proofs

This is an HTTP service with which a music publisher checks a score before printing it. It keeps
track of every mistake that's found, and refuses to release the score until they've all been fixed
and the fixes checked.

A **score** is the written music for all of the players. It's divided into numbered **bars**, which
are short spans of time, and into **staves**. A **staff** is the set of lines on which one
instrument's notes sit. A **part** is one player's share of the staves. A pianist's part has two
staves, and two flutes may share one. The service keeps only this outline, and not the notes.

Each person has one of three roles, and a score passes through their hands like this:
1. An **editor** creates the score.
2. A **proofreader** raises a **correction** for each mistake, on a range of bars and one or more
   staves. If it turns up on another staff later, they extend the correction to that one.
3. An **engraver**, who typesets the music, fixes the mistake and resolves the correction. They may
   also insert or delete bars, and each correction stays with its music when the numbers change.
4. A proofreader checks the fix, and closes the correction or reopens it. Resolving, closing and
   reopening are called **steps**. Even a correction that was raised by mistake is resolved first.
5. A proofreader **agrees** each part, once its corrections are closed. A later change to the part
   cancels that.
6. An editor **releases** the score, once every part is agreed. That's final, so a second edition is
   a new score.

Each change to a score makes a new **revision** of it, and adds an event to its history. A request
names the revision that its sender was reading, and is refused as outdated if what it acts on has
changed since.

## Running it
Build the server, and start it with a name and a password for the **admin**. The admin is an editor
who also invites and dismisses everyone else.

    stet build
    ADMIN_NAME=ada ADMIN_PASSWORD='a long password' tmp/main

It listens on `HOST` and `PORT` (127.0.0.1:8080), and keeps its data in the folder `DATA` (data/).
Back up the data before an upgrade, since an older build refuses to start on data with fields that
it doesn't know.

## From a new score to its release
Leave that server running, and paste these examples in order into another shell. They need curl 7.82
or later and Python 3. First, ada logs in, and invites pia as a proofreader and eno as an engraver.
Each of them joins with the code from their invitation, and logs in to get a token.

    api=127.0.0.1:8080
    field() { python3 -c "import json, sys; print(json.load(sys.stdin)['$1'])"; }
    log_in() { curl -s $api/login --json '{"name":"'$1'","password":"a long password"}' | field token; }
    post() { curl -s -H "Authorization: Bearer $1" $api$2 --json "$3"; echo; }
    hire() {
      code=$(post $ada /people '{"name":"'$1'","role":"'$2'"}' | field code)
      curl -s $api/join --json '{"code":"'$code'","password":"a long password"}'
      log_in $1
    }
    ada=$(log_in ada); pia=$(hire pia proofreader); eno=$(hire eno engraver)

Ada creates a score of 32 bars for one flute, which is revision 1. Pia finds a slur missing from
bars 4 to 6, and raises a correction.

    score=/scores/$(post $ada /scores '{"title":"Air","bars":32,"staves":["Flute"],
      "parts":[{"name":"Flute","staves":[1]}]}' | field id)
    slip=$score/corrections/$(post $pia $score/corrections '{"revision":1,"staff":1,
      "first_bar":4,"last_bar":6,"text":"Add a slur"}' | field id)

Eno inserts two bars at the start, adds the slur and resolves the correction. The second reply shows
that it has moved with its music, to `"bars":[{"first":6,"last":8}]`.

    post $eno $score/bars/insert '{"revision":2,"at":1,"count":2}'
    post $eno $slip/resolve '{"revision":3,"note":"Slur added"}'

Pia closes it and agrees the flute's part, and ada releases the score. The last reply has
`"released":{"revision":7,"by":"ada"` and the time.

    post $pia $slip/close '{"revision":4}'
    post $pia $score/parts/1/agree '{"revision":5}'
    post $ada $score/release '{"revision":6}'

### One correction on several staves
A wrong tempo mark is raised once, and then fixed and checked staff by staff. Here eno has only
fixed the flute, so that's the staff that pia closes. Its part doesn't wait for the oboe's.

    duet=/scores/$(post $ada /scores '{"title":"Duet","bars":32,"staves":["Flute","Oboe"],
      "parts":[{"name":"Flute","staves":[1]},{"name":"Oboe","staves":[2]}]}' | field id)
    tempo=$duet/corrections/$(post $pia $duet/corrections '{"revision":1,"staves":[1,2],
      "first_bar":1,"last_bar":1,"text":"Allegro should be Andante"}' | field id)
    post $eno $tempo/resolve '{"revision":2,"staves":[1]}'
    post $pia $tempo/close '{"revision":3}'
    post $pia $duet/parts/1/agree '{"revision":4}'

The correction is still `open`, with
`"staves":[{"staff":1,"status":"closed"},{"staff":2,"status":"open"}]`.

### Extending a correction
A wrong dynamic is raised in the flute, and later found in the oboe too.

    loud=$duet/corrections/$(post $pia $duet/corrections '{"revision":5,"staff":1,
      "first_bar":4,"last_bar":6,"text":"f should be p"}' | field id)
    post $eno $loud/resolve '{"revision":6}'
    post $pia $loud/extend '{"revision":7,"staves":[2],"note":"Here too"}'

It now has `"staves":[{"staff":1,"status":"resolved"},{"staff":2,"status":"open"}]`.

## The API
Send the token from `/login` as `Authorization: Bearer TOKEN`. Everyone who is signed in can read
everything. Bars, staves and parts are numbered from 1.

| Request | Who | Body |
|-|-|-|
| `POST /scores` | editor | `title`, `bars`, `staves` (names), `parts` (each a `name` and staff numbers in `staves`) |
| `POST /scores/:id/corrections` | proofreader | `revision`, either `staff` or `staves`, `first_bar`, `last_bar`, `text` |
| `POST /scores/:id/corrections/:id/resolve` | engraver | `revision`, and perhaps `staves` and a `note` |
| `POST /scores/:id/corrections/:id/close`, `…/reopen` | proofreader | the same |
| `POST /scores/:id/corrections/:id/extend` | proofreader | `revision`, `staves` (those to add), and perhaps a `note` |
| `POST /scores/:id/bars/insert`, `…/delete` | engraver | `revision`, `at` (the first new or deleted bar), `count` |
| `POST /scores/:id/parts/:number/agree` | proofreader | `revision` |
| `POST /scores/:id/release` | editor | `revision` |
| `GET /scores`, `/scores/:id` | all | |
| `GET /scores/:id/corrections`, `…/:id` | all | Filter the list by `?part=`, `?staff=` or `?status=` |
| `GET /scores/:id/history`, `/scores/:id/corrections/:id/history` | all | |
| `GET /me`, `/people`, `POST /logout` | all | |
| `POST /me/password` | all | `old_password`, `password` |
| `POST /people` | admin | `name`, `role`. The reply has a `code` to hand over |
| `DELETE /people/:id` | admin | |
| `POST /join` | anyone | `code`, `password` |
| `POST /login` | anyone | `name`, `password` |
| `GET /healthz` | anyone | |

- **Staves.** In a request, `staves` lists one or more different staves, in any order. A
  correction never loses a staff, and its `staves` shows the status of each. Its `staff` is the
  lowest. Its own `status` is `open` if any staff is open, else `resolved` if any is resolved, else
  `closed`.
- **Steps.** If a resolve, close or reopen names `staves`, all of them take the step, or none does.
  One that isn't the correction's gets 400 `no_such_staff`, and one that can't take the step gets
  409 `wrong_status`. If it names none, every staff that can take the step does, and it gets 409
  `wrong_status` if none can.
- **Extending** adds staves to a correction, whatever its status, and even if it has no bars left.
  They start `open`, and the rest of it stays as it was. All of them are added, or none is. One that
  the score lacks gets 400 `no_such_staff`. Failing that, one that the correction already has gets
  409 `already_on_staff`. The reply is 200, with the correction.
- **Revisions.** In a request, `revision` is the one that you were reading. You get 409 `stale` if
  what you're acting on has changed since: the bar numbers, the correction or the part. A correction
  changes when it's raised, is extended, takes a step or loses a bar, but not when it only moves. If
  a step names `staves`, what happened on other staves doesn't count. For an extension, only the
  raising and a lost bar count. Other people's work elsewhere doesn't get in your way. But a release
  is about the whole score, so it has to name the latest revision, even if that's just an agreement.
- **Where a correction is.** Its `bars` is a list of ranges in today's numbers. If two bars are
  inserted at 5, a correction at 4–6 is at 4 and 7–8.
- **Deleted bars.** A correction keeps the bars that it has left, and `deleted_bars` counts the
  rest. With none left, it still has to be resolved and closed. `original_bars` says where it began.
  Bars that are inserted where others were deleted are new music, and inherit no corrections.
- **Agreement.** A part can be agreed once every correction is closed on the part's own staves. Its
  `unclosed_corrections` counts each of the others once. Raising, adding or reopening a staff
  cancels agreement on the parts that have it, and editing bars cancels it on all. Until the score
  is released, a part's `agreed` also has `"by_dismissed":true` if the account that agreed it has
  been dismissed. Otherwise that field is left out. The agreement still counts, and a dismissal makes
  no revision or event.
- **Filters.** A correction is listed if a single staff of it passes all the filters given, where
  `?status=` goes by that staff's status. So `?part=3&status=resolved` is what to check in part 3.
- **History** has an event for each revision, oldest first: who did what and when, in the bar
  numbers of the time, and which agreements that canceled. If a correction had several staves by
  then, the event's `change` has the `staves` that were raised, were added or took the step, as in
  `{"type":"extended","correction":"…","staves":[2],"note":"Here too"}`.
- **Lists** of scores, corrections and events have `items` and `next`. Pass `next` as `?from=` until
  it's null. `?limit=` is up to 200. A query parameter that a list doesn't take gets 400
  `unknown_name`, with its name in `field`, even if it has no value.
- **Errors** look like `{"error":"stale","message":"…"}`. To retry a change safely, send it with an
  `Idempotency-Key` header.
- **Sizes.** A score has up to 10,000 bars, 200 staves and 200 parts. A title or a staff's or part's
  name has up to 200 characters, and a correction or a note 4,000. A correction may be on all 200
  staves.

## Replacing the admin
If the admin leaves, or their password is lost or stolen, stop the server. Start it with a name that
nobody here has had, even in an invitation:

    ADMIN_NAME=bea ADMIN_PASSWORD='another long password' tmp/main

Before it serves a request, that adds bea and dismisses every earlier admin for good. Their work
stands under their names. No request can dismiss an admin.

Both settings have to be UTF-8. The name has up to 64 bytes, with no slash, nothing invisible, no
space at either end and no character from U+10FE80 to U+10FEFF.

If bea can't be added, the server doesn't start. It exits with a nonzero status, and says which
setting is wrong and why, or that it couldn't save her. Nobody is added or dismissed, so mend that
and start it again. A first start works the same way. If the disk failed as she was being saved, the
next start may find the whole replacement done.

A start with no name, an empty one, or that of a past or present admin serves whatever the password
is, and changes nobody. It doesn't reset a password either. Names compare as they do at login. So
log in as bea, and check that `/people` shows the old admin as `dismissed`.

### After a theft
If the password was stolen, look through the rest of `/people` too. Everyone whom the old admin
invited stays, whether or not they've joined, so dismiss anyone whom the thief may have invited.
That includes a colleague who hadn't joined by then, since the thief could have made a new code for
their name.

Their work still counts, so before any release, read each unreleased score's history for what they
and the old admin did. An agreement by someone who has been dismissed has `"by_dismissed":true`, but
closes and bar edits aren't marked, and neither is anything else.
- **To undo a close,** have a proofreader reopen the correction. That also cancels agreement on the
  parts that have a reopened staff.
- **To cancel an agreement,** have a proofreader reopen a correction on one of the part's staves, or
  raise one there, such as "Proofread this part again". Once it's resolved and closed, the part can
  be agreed afresh.
- **To undo a bar edit,** have an engraver make the opposite one. That cancels every agreement. Bars
  that are put back inherit no corrections, so raise again any that lost their bars.

## Limits to know about
- Restoring a backup undoes later dismissals and reuses revision numbers. So after a restore, repeat
  the dismissals, including any replacement of the admin. Have everyone read their scores again,
  since a revision that they noted may now stand for other bar numbers.
- A name can look just like a colleague's, in other letters or another Unicode form. `/people`
  doesn't say when anyone was invited, so it may be hard to tell which account a thief made.
- An editor whom a thief invited can release a score until they're dismissed, even after the admin
  has been replaced. That can't be undone, so dismiss them first.
- A correction can be closed after the bar that fixed it was deleted again, because a bar that's
  inserted later isn't one of the correction's own. Its part still needs a fresh agreement.
- A start that adds an admin and then can't listen, as when its port is in use, has still replaced
  the old one.
- The admin is trusted to give each person one account. They could invite an engraver again under
  another name, as a proofreader, or use an invitation themselves.

## What's proved
The compiler proves these rules for every route, and the server checks them again before it saves
each change (src/rules.stet). "Outdated" means what "Revisions" says above, except that in this
list and the next paragraph, only the staves that a step changes count as what it acts on.
- An engraver never closes a correction. Only the role in the table above can create, raise,
  extend, resolve, close, reopen, edit bars, agree or release, and nobody's role changes.
- A correction is never removed, reworded or pinned to other bars. Bars are only inserted and
  deleted: they're never reordered, and a deleted one never comes back.
- A correction never loses a staff, and gains one only when a proofreader extends it. The added
  staves start open, and its text, its bars and the status of its other staves stay as they were.
- A part is agreed only with every correction closed on its staves. A score is released only with
  every part agreed and every correction closed on every staff, and then never changes.
- A correction is closed on a staff only by a proofreader, and only if it has been resolved on that
  staff ever since the revision that they name.
- A step changes just the staves that its event says took it.
- Editing bars cancels agreement on every part. Raising, extending or a step cancels it on the parts
  that have a staff which was raised, was added or took the step. Nothing else cancels an agreement,
  or outdates a request to agree.
- No outdated request is carried out, and a score is released only on its latest revision.
- Each change to a score adds one event, with its author and time, that says what happened and which
  agreements that canceled. No event is edited or removed. A raising, an agreement or a release is
  saved under the account that sent it.
- Every staff is in a part, and a correction is only put on its score's staves. A score's title,
  staves and parts never change.

Three more are proved for every route but aren't checked as it runs, so they hold only of data that
has followed the rules from the start. Through any change, a correction points at just those of its
bars that remain. No correction is ever unclosed on a staff of an agreed part or a released score.
And the history bears out that no outdated request is carried out: no event after the revision that
it names changed what it acts on. Inserting a bar among a correction's doesn't count as changing the
correction, and nor does deleting that bar again.

Once a request to create, raise, extend, take a step, edit bars, agree or release has been read, and
its sender's role accepted, it's proved to be carried out if it's valid and up to date, and refused
otherwise. Here a step that names no staves is outdated by an extension, or by a step on any of the
correction's staves. It's also proved to record what was asked for: the score, revision, bars,
staves, text, step, note and part. A step is for the staves that it names, or else for all that can
take it. Of replies, it's only proved that a correction that's shown by itself, and not in a list,
has the right `status`, `staves`, `bars` and `revision`.

Little is proved of accounts. The server never serves if the function that adds the admin has
failed. If the function that dismisses earlier admins succeeds, it has dismissed every admin but the
successor that it's given, and nobody else. No route asks the server library for the right to
dismiss an admin, and nothing asks it to bring a dismissed account back, or to change whether an
account is an admin.

The proofs trust the server library's store and sign-in, and they're about accounts, and not people.
They don't rule out a panic or a timeout, though a change that meets one is saved whole or not at
all. Those for every route go by the revision that an event records. That it's the one that was sent
is proved only of today's functions, so a new route needs that claim too.

## What's only tested
- Reading a request is only tested: that each URL reaches the right function with the request's
  values, and lets in its own role. So is which bodies are well formed, with the limits in "Sizes".
- So are the status, code and message of a refusal, and everything else that replies, lists and
  pages of history show. That includes people's names, a correction's `text` and `deleted_bars`,
  `by_dismissed`, the filters, that a list refuses an unknown one, and that a part counts a
  correction once.
- The rest of accounts is only tested. That includes that a start dismisses the earlier admins in
  the change that adds the new one, that it fails if it can't, that the new one can log in by their
  settings, that a replaced admin stays out, and that a start always leaves a working one.
- It's only tested that older data opens as it was, and how the server behaves under races, crashes
  and disk faults.

`stet prove --thorough` checks the proofs, and `stet test --thorough --scripts` runs the tests.
src/paper.tests compares the server with a pencil-and-paper model, in which six people work on two
scores, often from outdated revisions. src/state.tests breaks each checked rule on purpose. The
scripts in test/ run the built program on the largest score, on data from earlier builds, with an
admin's name that isn't UTF-8, and through the examples above. slow/worn.py, which is run by hand,
checks that requests stay quick after 130,000 edits to a score's bars.
