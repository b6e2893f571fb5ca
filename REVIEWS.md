# Reviews

## 2027-01-07, second review, of commit a39bd5b
**One small bug was found, in replacing the admin.** None was found in scores or corrections. This
review looked where the one below didn't, and that one's four questions are still open.

### The bug
**An `ADMIN_NAME` that isn't UTF-8 dismisses the admin, and the new one can't log in by their name.**
- **Input.** With ada as admin, stop the server. Start it with José's name as a settings file saved
  in Latin-1 has it. In bash, that's:

      ADMIN_NAME=$'Jos\xe9' ADMIN_PASSWORD='a long password' tmp/main

- **The right answer.** The name is refused with a warning, and ada stays, or else José can log in.
  Rule 9 in NOTES.md says that no start leaves the server without a working admin. The same byte is
  refused in `ADMIN_PASSWORD` and in an invitation's name.
- **What it did.** It gave no warning, and dismissed ada for good: her token gets 401, and her login
  403 `shut_out`. Logging in as `José` gets 401 `bad_password`, and with the Latin-1 bytes 400
  `bad_name`. The account's name is `Jos` and the private-use character U+10FEE9. A first start, on
  no data, also adds an admin who can't log in as `José`.
- **How bad it is.** No work is lost. The garbled name does log in, if a colleague copies it from
  `/people`, and another start with a new name adds a working admin.

### For the owner to decide
1. **Restoring a backup undoes a dismissal, and reuses revision numbers.** README.md says to back up
   before an upgrade, but nothing about restoring. Copy the data at revision 1. Eno inserts 4 bars
   at 1 (2), and bea replaces ada. Then start on the copy.
   - Ada's old token works again, unless `ADMIN_NAME=bea` and its password are still set.
   - Eno deletes 4 bars at 1, which is revision 2 again. Pia read the lost revision 2, and raises at
     its bar 10. She gets 201, pinned eight bars after the music that she meant.

   Should README.md say to repeat the dismissals after a restore, and to have everyone read again?
2. **A name can look just like a colleague's.** With pia on the staff, inviting `ріа`, in Cyrillic
   letters, gets 201. That makes question 2 below worse, since a thief's accounts are told by their
   names alone, and the history shows only names. Should such a name be refused?

### What was tried
All but the last was on the built program.
- **Upgrades.** About 13,000 random changes, carried out or refused, were checked against a model
  while the data went through builds of 058cdcd, c1f96c2, 64c03d1 and today's, in turn and by jumps.
  After each upgrade, everything read as before, and older idempotency keys got their first replies.
  All 36 scores were then released. Each older build refused today's data, and left it usable.
- **The admin's settings.** Thirty odd names and passwords, with spaces, line breaks, accents, bad
  bytes and great lengths. Only the bug above left no working admin.
- **Accounts.** A release or a password change whose last byte was held back until after a
  dismissal, a logout or a new password got 401. Also tried: inviting active and dismissed names,
  one idempotency key across people and routes, and 22 logins. The tokens, codes and password that
  were searched for weren't in the log or the data.
- **Odd requests.** Encoded and overlong paths, repeated filters, broken Unicode, deep JSON, and a
  part that lists 990,000 staves.
- **The disk.** Six clients wrote until a limit on file size gave them 507, and just the 695 accepted
  corrections were there after a kill. Twelve copies of a busy data folder all opened, with every
  correction that had been accepted before the copy began.
- **Size.** 400 corrections, each split into 5,000 ranges, were listed correctly in 1.6 s. Forty
  readers of that list at once all got 200, with `STET_MEMORY=512M`.
- **Time,** in a simulation. Tokens and invitations expired, an expired invitation was replaced, and
  corrections and history kept their order when the clock went back 40 days.

## 2027-01-07, of commit 281505d
**No bug was found.**

### For the owner to decide
These are gaps that README.md or NOTES.md names, and that earlier tickets chose. Each was tried on
the built program, and could let the wrong music be printed. The worst is first.

1. **A thief's sign-off outlasts the clean-up.** With ada's password, invite an engraver and a
   proofreader. Have them resolve and close pia's open correction, and agree every part. Then do all
   that README.md says: start with a new admin, and dismiss both. The new admin's release still gets
   200. The score shows who agreed each part, but not that they've been dismissed, and no request
   just withdraws an agreement. Should README.md's advice on a theft also say to check the closes
   and agreements in every unreleased score? Or should a release warn of them?
2. **A thief's editor can release after the admin is replaced.** An editor whom the thief invited
   released an agreed score after the replacing start, before the new admin had dismissed them. That
   is final. `/people` doesn't say who invited anyone, or when, so the new admin has to tell the
   thief's accounts by their names alone. Should it show that?
3. **A thief can make the replacement fail.** Invite the likely successor, bea. A start with
   `ADMIN_NAME=bea` then serves as usual, and ada's token still works. The signs are a warning in the
   log and what `/people` shows. Is that enough?
4. **A correction can be closed after its fix was undone.** Pia raises "bar missing" at bars 4 to 6
   (2). Eno inserts a bar at 5 (3), resolves it (4), and deletes that bar again (5). Pia's close with
   revision 4 gets 200. Her agreement with revision 4 is `stale`, but nothing leads her back to the
   closed correction. Is the fresh agreement still enough?

### What was tried
All of it was on the built program.
- **The rules.** About 23,000 random requests on 60 scores of 1 to 200 staves, with overlapping
  parts, old revisions, wrong roles and 32 kills, against a model written for this review. Every
  refusal, count, bar range, filtered page and event agreed. README.md's examples work.
- **Odd input.** Unknown and repeated fields, `staff` on a step, numbers out of range, control
  characters, text at and past 4,000 characters, bad filters and cursors, and names that differ only
  in case or Unicode form. A misspelled filter, such as `?staves=4`, is ignored.
- **Strangers, repeats and races.** Requests with no token, reused idempotency keys, a password
  change against a dismissal, and 300 races between a release, two extensions and a deletion.
- **Restarts.** Twelve clients retried with keys through ten stops and kills. Each of their 19,672
  changes was saved just once. Admins were replaced with used, refused and new names, and older
  builds' corrections were extended.
- **The data folder.** The server refuses to start if its journal is cut short, altered, empty,
  missing or in use, and it works through a link. When the folder was swapped for a copy in use, one
  more change got 201 and was saved in the original folder, and later ones got 503.
- **Size.** With 100,000 open corrections, each on 199 staves and nearly 10,000 bars, showing,
  listing, agreeing and deleting a bar took at most 0.6 s, and a restart 2 s. With memory full,
  raising got 507, and reading, logging in, dismissing and replacing the admin still worked.
