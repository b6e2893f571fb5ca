# Notes

## Open questions
None.

## Rules that must always hold
1. A correction keeps pointing at the music that it was pinned to, whatever bars are inserted or
   deleted.
2. An engraver never closes a correction, not even by deleting its bars.
3. No part is agreed while a correction is unclosed on one of its staves. A score is never released
   unless every part is agreed and every correction is closed on every staff.
4. A change cancels the agreement on every part that it touches, and on no other. A step changes
   just the staves that it's for, or nothing, and disturbs no part that has none of them.
5. Nobody pins a correction or edits bars by numbers that changed after they looked. Nobody
   resolves, closes or reopens a correction on a staff where it changed after they looked, or agrees
   a part that did. Nobody extends a correction that was raised or lost a bar after they looked. A
   score is never released by someone who hadn't seen its latest revision.
6. Only proofreaders raise, extend, close, reopen and agree. Only engravers resolve and change bars.
   Only editors create and release.
7. Every change to a score is in its history for good, truthfully and under its author's name. A
   released score never changes.
8. Once an admin is replaced, they can never do anything again.
9. No start of the server leaves it without a working admin, if it had one.
10. A correction is closed on a staff only by a proofreader who had seen it resolved on that staff.
11. A correction never loses a staff, and gains one only when a proofreader extends it.
12. Extending a correction changes neither its text, nor its bars, nor the status of a staff that it
    had.
13. A start that's given a new admin's name never serves with an earlier admin in charge.
14. An admin is only replaced by one who can log in with the name and password that were set.
15. A list never ignores a filter that it was sent.

## Other rules
- Every staff has to be in a part, and parts may share a staff. A score's title, staves and parts
  are fixed when it's created, and a score can't be deleted.
- A score always keeps at least one bar.
- A correction is resolved on a staff before it's closed there, even if it was raised by mistake.
- A resolved or a closed staff can be reopened, by any proofreader. Closed corrections follow their
  bars too, so they're in the right place when that happens.
- A `staff` or `staves` that's null counts as left out.
- Both `staff` and `staves`, neither, an empty list, a repeat or a number outside 1 to 200 makes a
  request malformed. It gets a plain 400, and not `no_such_staff`, before its role is looked at.
- A correction whose `first_bar` is after its `last_bar` is told so, even if the score lacks those
  bars. But a bar outside 1 to 10,000 makes the request malformed, and gets a plain 400.
- An extension touches the parts that have an added staff, even if the correction was already on
  another of their staves. It cancels their agreement and outdates them, and leaves the rest alone.
- An extension outdates a step that names an added staff, and any step that names no staves, even a
  close that the added staves couldn't take. It doesn't outdate a step that names only older staves.
- Bars that are inserted where others were deleted are new music, and inherit no corrections.
- Losing a bar outdates a correction, and an insertion doesn't, even if the inserted bar is later
  deleted. The part still needs a fresh agreement.
- One proofreader's agreement is enough, and agreeing a part that's already agreed is refused.
- A release is final, so a second edition is a new score.
- A well-formed request with several faults is refused for the first of these: the wrong role, a
  released score, no such correction or part, the revision that it names, and then what it asks for.
  So a step that's `stale` gets that even if it also names a staff that isn't the correction's, and so
  does an extension that names a staff which it can't add.
- A list is refused for the first parameter that it doesn't take, before a bad value or a missing
  score. An empty `?part=` or `?staff=` counts as left out.
- A deletion that was saved before events kept their deleted bars outdates every correction in its
  score, for a request that names an earlier revision.
- Each account has one role, which never changes. The admin is trusted to give each person one
  account.
- An invitation works once, within a week. Inviting the same name to the same role replaces it.
- Dismissing someone ends their sessions for good. Their work stands, and a dismissed proofreader's
  agreements still count. No request can dismiss an admin.
- A retry with an `Idempotency-Key` gets the first reply as it was, so it has no `by_dismissed` for a
  dismissal that came later.
- A start that adds a new admin dismisses every earlier one. Both happen or neither does, before any
  request is served. The people whom they invited stay as they are, whether or not they've joined.
- A start that adds no admin dismisses nobody and brings nobody back. So data that already has two
  admins keeps both until the next is added.
- A start that stops exits with 2 if a setting is wrong, and with 1 if the admin couldn't be saved.
  If both settings are wrong, it names `ADMIN_NAME`. A name of only spaces is wrong, and not empty.
- An earlier build could add an admin with a garbled name. The setting that did so counts as that
  admin's name, even if it isn't UTF-8, so it still serves. So does the garbled name itself.
- `ADMIN_PASSWORD` is only an admin's first password, so changing the setting doesn't reset it.
- A token lasts 30 days, and each person can have 20. A password needs at least 8 characters.
- A name is never used again. Someone who forgets their password or changes jobs is dismissed, and
  invited under a new name. The admin can't set anyone's password.
- The staff are trusted not to fill the server, so there's no quota on scores or corrections.
