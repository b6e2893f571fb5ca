# Notes

## Open questions
- **How is an admin who leaves, or whose password is stolen, shut out?** Here they can't be. They
  can go on releasing scores, and inviting and dismissing people. Starting with a new `ADMIN_NAME`
  only adds a second admin. It could dismiss the earlier ones instead.
- **Should a release name the revision that the editor saw?** SPEC.md only asks that every part is
  agreed as it now stands. Here a release ignores its body, even a `revision`, so it goes through if
  bars were deleted and the parts agreed again after the editor looked. It could get 409 `stale`.
- **Should a dismissed proofreader's agreements count toward a release?** Here they do. Dismissal
  could cancel them in the scores that aren't released.
- **Can a score change after its release?** SPEC.md doesn't say. Here a release is final, since the
  printer may already have the score. A second edition is a new score.
- **May a proofreader close a correction that no engraver has resolved?** SPEC.md says that they
  close it "then", so no. An engraver resolves one that was raised by mistake, with a note.
- **Can one person have two roles?** Not here, and a role never changes, or an engraver could close
  a correction by changing hats. But that's kept by account. An engraver who's invited again as a
  proofreader can close their own fixes, and the admin can use an invitation's code themselves.
  Stopping that would take sign-in through the publisher's own staff directory.
- **Has a correction changed when its bars are edited?** SPEC.md doesn't say. Here it has if any of
  its own bars were deleted, since the fix that the proofreader checked may have gone with them. It
  hasn't if bars were inserted, even among its own, since it still points at the same music. So
  if the fix was to insert a missing bar, and that bar is deleted again, a close from before the
  deletion still goes through. Any edit of bars could outdate every correction instead.

## Rules that must always hold
1. A correction keeps pointing at the music that it was pinned to, whatever bars are inserted or
   deleted.
2. An engraver never closes a correction, not even by deleting its bars.
3. An agreed part has no unclosed corrections. A score is never released unless every part is agreed
   and every correction is closed.
4. A change cancels the agreement on every part that it touches, and on no other.
5. Nobody pins a correction or edits bars by numbers that changed after they looked. Nobody
   resolves, closes or reopens a correction, or agrees a part, that changed after they looked.
6. Only proofreaders raise, close, reopen and agree. Only engravers resolve and change bars. Only
   editors create and release.
7. Every change to a score is in its history for good, truthfully and under its author's name. A
   released score never changes.

## Other rules
- Every staff has to be in a part, and parts may share a staff. A score's title, staves and parts
  are fixed when it's created, and a score can't be deleted.
- A score always keeps at least one bar.
- A resolved or a closed correction can be reopened, by any proofreader. Closed ones follow their
  bars too, so they're in the right place when that happens.
- Bars that are inserted where others were deleted are new music, and inherit no corrections.
- One proofreader's agreement is enough, and agreeing a part that's already agreed is refused.
- A well-formed request with several faults is refused for the first of these: the wrong role, a
  released score, no such correction or part, the revision that it names, and then what it asks for.
- A deletion that was saved before events kept their deleted bars outdates every correction in its
  score, for a request that names an earlier revision.
- An invitation works once, within a week. Inviting the same name to the same role replaces it.
- Dismissing someone ends their sessions for good. Their work, including their agreements, stands.
  An admin can't be dismissed.
- `ADMIN_PASSWORD` is only an admin's first password, so changing the setting doesn't reset it.
- A token lasts 30 days, and each person can have 20. A password needs at least 8 characters.
- A name is never used again. Someone who forgets their password or changes jobs is dismissed, and
  invited under a new name. The admin can't set anyone's password.
- The staff are trusted not to fill the server, so there's no quota on scores or corrections.
