# Reviews

## 2027-01-08, of 6658bff
I tried the built server with README.md's examples, odd bodies, times, cursors and spellings, wrong roles, repeats, replaced admins, 16 rewordings of one version at once, and kills while busy. I compared 90 random histories of faults, planned work, releases and rewordings with a minute-by-minute model. I also filled the quotas, with aliases in four languages, and reworded a notice of 200,000 periods 150 times. Cases that move the clock ran on the unchanged server in a scratch test, by `move_clock` and `wait`. I found three bugs.

Below, `cards` needs `ledger`, whose backup is `standby`, and is tracked from 2026-12-01. Times are in UTC.

### Bugs, worst first
**1. Under a clock that's set back, a published figure changes with no amendment.**
- Input: on 2027-03-07 at 08:00, enter faults for both systems from 07:00 to 08:00, and release the notice. March shows 60 unavailable minutes and 99.342%. Set the clock back an hour, delete the ledger's fault, and release the withdrawal. Two hours later, `GET /availability/cards/2027-03`.
- Right answer: if the figure has lost those 60 minutes, a second amendment says so. SPEC.md has corrections visibly amend the figures, and rule 5 says that they're never rewritten in silence. What NOTES.md settles about the clock doesn't excuse this.
- It did: March has 0 unavailable minutes and 100.000%, with `times_amended` 1. Its only amendment still ends at 60 minutes and 99.342%, and no draft is left to put that right.

**2. An internal name is released if it has both another case and a look-alike letter.**
- Input: give a system the alias "Москва", all in Cyrillic. Release a draft with "МОCКВА failed.", whose third letter is a Latin C. That shares its key with the Cyrillic one, so it's an easy slip.
- Right answer: 422 `internal_name`, as the all-Cyrillic "МОСКВА" gets, which looks just the same. NOTES.md says that a name is found whatever its case, and that a Cyrillic or Greek letter counts as the Latin one that it looks like.
- It did: 201, and `GET /notices` shows the name. A rewording and a payment type's new name get 200. Rewordings also let out "моcква" (Latin c), "MOCKBA" (all Latin) and, for the alias "Άτλας", "AΤΛΑΣ" (Latin A).
- Some look-alikes pass with a Latin name too: "PAҮHUB" (U+04AE) for `payhub`, "ӀRIS" (U+04C0) for `iris`, "ѵault" (U+0475) for `vault`, and "ϲore" (U+03F2) for `core`.

**3. Under a clock that's set back, a new outage is listed below older notices.**
- Input: on 2027-03-07 at 08:00, release a notice of a fault in February. Set the clock back an hour. At 07:05 reword that notice. At 07:10 enter faults for both systems from 07:08 with no end, release their notice, and `GET /notices`.
- Right answer: the ongoing outage comes first, since README.md says "last released first". NOTES.md has announcements and rewordings keep that order under such a clock.
- It did: February's rewording comes first, dated 08:00, and the ongoing outage second, dated 07:10.

### For the owner to decide
I saw each of these. They follow the written rules, but could hurt someone.
- **A merged notice keeps words that turn out to be false.** Two outages were merged, and then the whole incident was withdrawn. `GET /notices` still lists the merger with the drafted "unavailable for 180 minutes", and no draft prompts anyone to reword it. Should it follow the notice that it points to?
- **An announcement that's reworded to "This work is cancelled." still excuses downtime.** Its periods stay, so an outage in that window three days later had 60 planned minutes, and was 100.000% excluding planned. Should an officer be warned that only a released withdrawal cancels it?
- **A rewording can repeat an outage that the engineers have taken back.** With the faults deleted and the withdrawal waiting, "Cards are still unavailable." got 200, and the reply doesn't mention the draft.
- **A name that's listed after its release can't be taken down.** After a rewording, version 1 still showed it to anyone.
- **A message with nothing visible isn't "blank".** One of just U+200B, U+FEFF or U+0000 is published, and replaces the words that were there.
- **The rule on "unavailable" sees only plain letters.** With a soft hyphen in it, as pasted text may have, or a Cyrillic "а", the word is published on a notice that was only degraded. So is "down", as README.md says.
- **The screen's known gaps are real:** "ePay Hub" passes for `payhub`, "1edger" for `ledger`, and `Big&nbsp;Iron` or `Big%20Iron` for "Big Iron".
- **An ongoing notice takes in a separate incident.** A fault two days after the first had ended was drafted into the same notice, since that end hadn't been released.
- **`GET /drafts` gets 504 after 30 s** in the extreme case that NOTES.md gives. With a `payment_type` it took 3.5 s.
- **Versions have no limit.** Those 150 rewordings of 200,000 periods left about 570 MB in memory and on disk, and a restart took 9 s.
- **A restart with the same `ADMIN_NAME` logs a false warning,** "no working admin has the admin's name", and advises a new name. That admin still works.

## 2027-01-08, of 887c6ac
The code is as it was for the review above, so I looked elsewhere, and didn't try its bugs again. All of this was on the built server:
- **Stored data:** data from the builds before announcements and before rewording, each file cut short, damaged or missing, a linked folder, one replaced in use, two servers on one folder, and a file that can't grow. Only a journal that was cut short lost anything (below).
- **Callers:** repeats under an idempotency key, across a restart and after the account's removal, a removed admin's name in other cases, and misspelled fields.
- **Answers:** 40 random histories of three payment types whose maps change, against a minute-by-minute model, read in pages of 1 to 3. A draft's id changed with each of six small edits among its 3,000 periods. I tried the screen in about a dozen languages.
- **Size:** 50 notices of 200,000 periods, read by 64 strangers at once, and mergers of up to 18,000 notices.

I found one bug. `cards` is as above.

### Bug
**An internal name that's written as two words is released in Japanese, Chinese or Thai text.**
- Input: list the system `payhub`. Release a draft with "当行のPay Hubで障害が発生しました。" ("There has been a fault in our Pay Hub"). Japanese usually has no spaces round a Latin name.
- Right answer: 422 `internal_name`, as the same sentence gets with a space on each side of the name. NOTES.md says that "payhub" is found in "Pay Hub". Its exception is for a match that leaves out some letters of either word, and here "Pay" and "Hub" are both whole.
- It did: 201, and `GET /notices` shows the name to anyone. Rewordings to "由于Pay Hub故障，支付延迟。" and "ระบบPay Hubขัดข้อง" got 200, and a new payment type named "Pay Hub決済" got 201.

### For the owner to decide
I saw each of these. They follow the written rules, or are gaps that those name, but could hurt someone.
- **A fault that's entered twice keeps an outage going after one copy is ended.** Both copies got 201. Ending one after an hour got 200, with no draft and no warning, and December stayed at 30.241%. Should a second open fault on a system be refused, or pointed out?
- **A merger can push a live outage off the first page.** An open fault joined 60 notices. The first page of `GET /notices` then had 50 mergers with no periods, and not the ongoing notice. After the fault was deleted and that was released, mergers still said "degraded since 09:00", and the 60 incidents stayed as one notice. Should the notice come before its mergers?
- **Deleting a map drafts a denial of its past outages.** With the faults still stored, the draft said "There was no disruption at the times it gave." Releasing it took December from 99.865% to 100.000%. There's no other way to stop tracking a payment type. Should there be?
- **Some internal names can't be listed, and so aren't screened.** With a payment type named "Apple Pay", `e-pay` got 422, and "e-pay failed" was then published. "Card payments" rules out `card`, and the alias "C++", in the same way.
- **Common short names block the service's own words.** `ad` stops the drafted message that says "degraded", `lan` that of an announcement, and `dr` that of a withdrawal. `e-pay` stops "The payments are back." The engineer who lists one isn't told.
- **A `PUT` drops whatever it leaves out.** `PUT /systems/ledger` with `{}` removed the alias "Big Iron", which was then released. A map that's sent without its `changes` loses them. Neither asks which version the engineer read.
- **Markup or a footnote inside a name hides it:** `<b>Big</b> Iron`, "Big(TM) Iron", "Big¹ Iron" and "Ⓑig™ Iron" all passed for "Big Iron".
- **An outage whose draft is never released leaves the month at 100.000%,** with no sign that anything is waiting.
- **A journal that's cut short is served as if it were whole.** With half of it gone, the server started on what was left. Its log said only that 21 bytes were incomplete. One that was emptied, deleted or had a changed byte was refused.
- **Someone who is paging through the notices misses one that's reworded meanwhile,** since it moves to the top. I got 59 of 60.
- **A huge merger can't be released.** One open fault joined 18,000 notices that each had a message of 4,000 bytes. Its release got 413 `too_large` with the drafted words or with one word, and a new outage of that payment type went into the same draft. With 9,000, the drafted words passed and 4,000 bytes didn't. NOTES.md doesn't give this limit.
