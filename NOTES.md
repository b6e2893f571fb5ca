# Notes

## Open questions
- **Can a score change after its release?** SPEC.md doesn't say. Here a release is final, since the
  printer may already have the score. A second edition is a new score.
- **May a proofreader close a correction that no engraver has resolved?** SPEC.md says that they
  close it "then", so no. An engraver resolves one that was raised by mistake, with a note.
- **Can one person have two roles?** Not here, and a role never changes, or an engraver could close
  a correction by changing hats.

## Rules that must always hold
1. A correction keeps pointing at the music that it was pinned to, whatever bars are inserted or
   deleted.
2. An engraver never closes a correction, not even by deleting its bars.
3. A score is never released unless every part is agreed and every correction is closed.
4. A change cancels the agreement on every part that it touches, and on no other.
5. Nobody pins a correction to bars, or agrees a part, that changed after they looked.
6. Only proofreaders raise, close, reopen and agree. Only engravers resolve and change bars. Only
   editors create and release.
7. Every change to a score is in its history for good, and a released score never changes.
