# Notes

## Open questions
None.

## Rules that must always hold
1. A correction keeps pointing at the music that it was pinned to, whatever bars are inserted or
   deleted.
2. Only proofreaders raise, extend, close, reopen and agree, and they close a correction on a staff
   only if they had seen it resolved there. Only engravers resolve and change bars, and they never
   close a correction, not even by deleting its bars. Only editors create and release.
3. No part is agreed while a correction is unclosed on one of its staves. A score is never released
   unless every part is agreed and every correction is closed on every staff.
4. A change cancels the agreement on every part that it touches, and on no other. A step changes
   just the staves that it's for, or nothing, and disturbs no part that has none of them.
5. Nobody pins a correction or edits bars by numbers that changed after they looked. Nobody
   resolves, closes or reopens a correction on a staff where it changed after they looked, or agrees
   a part that did. Nobody extends a correction that was raised or lost a bar after they looked. A
   score is never released by someone who hadn't seen its latest revision.
6. Every change to a score is in its history for good, truthfully and under its author's name. A
   released score never changes.
7. A correction never loses a staff, and gains one only when a proofreader extends it. That changes
   neither its text, nor its bars, nor the status of a staff that it had.
8. No start leaves the server without a working admin, if it had one. A start that's given a new
   admin's name never serves with an earlier admin in charge, and only replaces them with one who
   can log in by the name and password that were set. A replaced admin can never do anything again.
9. A list never ignores a filter that it was sent.

## Other rules

### Scores and corrections
- A score can't be deleted, and always keeps at least one bar.
- Any proofreader can reopen a staff that's resolved or closed.
- One proofreader's agreement is enough, and agreeing a part that's already agreed is refused.
- A deletion that was saved before events kept their deleted bars outdates every correction in its
  score, for a request that names an earlier revision.
- The people who work here are trusted not to fill the server, so there's no quota on scores or
  corrections.

### Requests
- A `staff` or `staves` that's null counts as left out, and so does an empty `?part=` or `?staff=`.
- Both `staff` and `staves`, neither, an empty list, a repeat or a number outside 1 to 200 makes a
  request malformed. It gets a plain 400, and not `no_such_staff`, before its role is looked at.
- A correction whose `first_bar` is after its `last_bar` is told so, even if the score lacks those
  bars. But a bar outside 1 to 10,000 makes the request malformed, and gets a plain 400.
- A well-formed request with several faults is refused for the first of these: the wrong role, a
  released score, no such correction or part, the revision that it names, and then what it asks for,
  such as a staff that can't take the step or be added.
- A list is refused for the first parameter that it doesn't take, before a bad value or a missing
  score.
- A retry with an `Idempotency-Key` gets the first reply as it was, so it has no `by_dismissed` for
  a dismissal that came later.

### Accounts
- An invitation works once, within a week. Inviting the same name to the same role replaces it.
- A token lasts 30 days, and each person can have 20. A password needs at least 8 characters.
- Dismissing someone ends their sessions for good.
- A name is never used again. Someone who forgets their password or changes jobs is dismissed, and
  invited under a new name. The admin can't set anyone's password.
- A start that stops exits with 2 if a setting is wrong, and with 1 if the admin couldn't be saved.
  If both settings are wrong, it names `ADMIN_NAME`. A name of only spaces is wrong, and not empty.
- An earlier build could add an admin with a garbled name. The setting that did so counts as that
  admin's name, even if it isn't UTF-8, so it still serves. So does the garbled name itself.
