# Notes

## Open questions
- **Can a score change after its release?** SPEC.md doesn't say. Here a release is final, since the
  printer may already have the score. A second edition is a new score.
- **May a proofreader close a correction that no engraver has resolved?** SPEC.md says that they
  close it "then", so no. An engraver resolves one that was raised by mistake, with a note.
- **Can one person have two roles?** Not here, and a role never changes, or an engraver could close
  a correction by changing hats.
- **Has a correction changed when its bars are edited?** SPEC.md doesn't say. Here it has if any of
  its own bars were deleted, since the fix that the proofreader checked may have gone with them. It
  hasn't if bars were inserted, even among its own, since it still points at the same music.

## Rules that must always hold
1. A correction keeps pointing at the music that it was pinned to, whatever bars are inserted or
   deleted.
2. An engraver never closes a correction, not even by deleting its bars.
3. An agreed part has no unclosed corrections. A score is never released unless every part is agreed
   and every correction is closed.
4. A change cancels the agreement on every part that it touches, and on no other.
5. Nobody pins a correction or edits bars by numbers that changed after they looked. Nobody
   resolves, closes or reopens a correction, or agrees a part, that changed after they looked.
6. Only proofreaders raise, close, reopen and agree. Only engravers resolve and change bars. Only
   editors create and release.
7. Every change to a score is in its history for good, truthfully and under its author's name. A
   released score never changes.

## Other rules
- Every staff has to be in a part, and parts may share a staff. A score's title, staves and parts
  are fixed when it's created, and a score can't be deleted.
- A score always keeps at least one bar.
- A resolved or a closed correction can be reopened, by any proofreader. Closed ones follow their
  bars too, so they're in the right place when that happens.
- Bars that are inserted where others were deleted are new music, and inherit no corrections.
- One proofreader's agreement is enough, and agreeing a part that's already agreed is refused.
- A well-formed request with several faults is refused for the first of these: the wrong role, a
  released score, no such correction or part, the revision that it names, and then what it asks for.
- A deletion that was saved before events kept their deleted bars outdates every correction in its
  score, for a request that names an earlier revision.
- An invitation works once, within a week. Inviting the same name to the same role replaces it.
- Dismissing someone ends their sessions for good. Their work, including their agreements, stands.
  An admin can't be dismissed.
- A name is never used again. Someone who forgets their password or changes jobs is dismissed, and
  invited under a new name. The admin can't set anyone's password.
- The staff are trusted not to fill the server, so there's no quota on scores or corrections.
