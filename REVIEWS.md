# Reviews

## 2027-01-07, of commit 281505d
**No bug was found.**

### For the owner to decide
These are gaps that README.md or NOTES.md names, and that earlier tickets chose. Each was tried on
the built program, and could let the wrong music be printed. The worst is first.

1. **A thief's sign-off outlasts the clean-up.** With ada's password, invite an engraver and a
   proofreader. Have them resolve and close pia's open correction, and agree every part. Then do all
   that README.md says: start with a new admin, and dismiss both. The new admin's release still gets
   200. The score shows who agreed each part, but not that they've been dismissed, and no request
   just withdraws an agreement. Should README.md's advice on a theft also say to check the closes
   and agreements in every unreleased score? Or should a release warn of them?
2. **A thief's editor can release after the admin is replaced.** An editor whom the thief invited
   released an agreed score after the replacing start, before the new admin had dismissed them. That
   is final. `/people` doesn't say who invited anyone, or when, so the new admin has to tell the
   thief's accounts by their names alone. Should it show that?
3. **A thief can make the replacement fail.** Invite the likely successor, bea. A start with
   `ADMIN_NAME=bea` then serves as usual, and ada's token still works. The signs are a warning in the
   log and what `/people` shows. Is that enough?
4. **A correction can be closed after its fix was undone.** Pia raises "bar missing" at bars 4 to 6
   (2). Eno inserts a bar at 5 (3), resolves it (4), and deletes that bar again (5). Pia's close with
   revision 4 gets 200. Her agreement with revision 4 is `stale`, but nothing leads her back to the
   closed correction. Is the fresh agreement still enough?

### What was tried
All of it was on the built program.
- **The rules.** About 23,000 random requests on 60 scores of 1 to 200 staves, with overlapping
  parts, old revisions, wrong roles and 32 kills, against a model written for this review. Every
  refusal, count, bar range, filtered page and event agreed. README.md's examples work.
- **Odd input.** Unknown and repeated fields, `staff` on a step, numbers out of range, control
  characters, text at and past 4,000 characters, bad filters and cursors, and names that differ only
  in case or Unicode form. A misspelled filter, such as `?staves=4`, is ignored.
- **Strangers, repeats and races.** Requests with no token, reused idempotency keys, a password
  change against a dismissal, and 300 races between a release, two extensions and a deletion.
- **Restarts.** Twelve clients retried with keys through ten stops and kills. Each of their 19,672
  changes was saved just once. Admins were replaced with used, refused and new names, and older
  builds' corrections were extended.
- **The data folder.** The server refuses to start if its journal is cut short, altered, empty,
  missing or in use, and it works through a link. When the folder was swapped for a copy in use, one
  more change got 201 and was saved in the original folder, and later ones got 503.
- **Size.** With 100,000 open corrections, each on 199 staves and nearly 10,000 bars, showing,
  listing, agreeing and deleting a bar took at most 0.6 s, and a restart 2 s. With memory full,
  raising got 507, and reading, logging in, dismissing and replacing the admin still worked.
