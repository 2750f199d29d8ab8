# Reviews

## 2027-01-08, of 6658bff
I tried the built server with README.md's examples, odd bodies, times, cursors and spellings, wrong roles, repeats, replaced admins, 16 rewordings of one version at once, and kills while busy. I compared 90 random histories of faults, planned work, releases and rewordings with a minute-by-minute model. I also filled the quotas, with aliases in four languages, and reworded a notice of 200,000 periods 150 times. Cases that move the clock ran on the unchanged server in a scratch test, by `move_clock` and `wait`. I found three bugs.

Below, `cards` needs `ledger`, whose backup is `standby`, and is tracked from 2026-12-01. Times are in UTC.

### Bugs, worst first
**1. Under a clock that's set back, a published figure changes with no amendment.**
- Input: on 2027-03-07 at 08:00, enter faults for both systems from 07:00 to 08:00, and release the notice. March shows 60 unavailable minutes and 99.342%. Set the clock back an hour, delete the ledger's fault, and release the withdrawal. Two hours later, `GET /availability/cards/2027-03`.
- Right answer: if the figure has lost those 60 minutes, a second amendment says so. SPEC.md has corrections visibly amend the figures, and rule 5 says that they're never rewritten in silence. What NOTES.md settles about the clock doesn't excuse this.
- It did: March has 0 unavailable minutes and 100.000%, with `times_amended` 1. Its only amendment still ends at 60 minutes and 99.342%, and no draft is left to put that right.

**2. An internal name is released if it has both another case and a look-alike letter.**
- Input: give a system the alias "Москва", all in Cyrillic. Release a draft with "МОCКВА failed.", whose third letter is a Latin C. That shares its key with the Cyrillic one, so it's an easy slip.
- Right answer: 422 `internal_name`, as the all-Cyrillic "МОСКВА" gets, which looks just the same. NOTES.md says that a name is found whatever its case, and that a Cyrillic or Greek letter counts as the Latin one that it looks like.
- It did: 201, and `GET /notices` shows the name. A rewording and a payment type's new name get 200. Rewordings also let out "моcква" (Latin c), "MOCKBA" (all Latin) and, for the alias "Άτλας", "AΤΛΑΣ" (Latin A).
- Some look-alikes pass with a Latin name too: "PAҮHUB" (U+04AE) for `payhub`, "ӀRIS" (U+04C0) for `iris`, "ѵault" (U+0475) for `vault`, and "ϲore" (U+03F2) for `core`.

**3. Under a clock that's set back, a new outage is listed below older notices.**
- Input: on 2027-03-07 at 08:00, release a notice of a fault in February. Set the clock back an hour. At 07:05 reword that notice. At 07:10 enter faults for both systems from 07:08 with no end, release their notice, and `GET /notices`.
- Right answer: the ongoing outage comes first, since README.md says "last released first". NOTES.md has announcements and rewordings keep that order under such a clock.
- It did: February's rewording comes first, dated 08:00, and the ongoing outage second, dated 07:10.

### For the owner to decide
I saw each of these. They follow the written rules, but could hurt someone.
- **A merged notice keeps words that turn out to be false.** Two outages were merged, and then the whole incident was withdrawn. `GET /notices` still lists the merger with the drafted "unavailable for 180 minutes", and no draft prompts anyone to reword it. Should it follow the notice that it points to?
- **An announcement that's reworded to "This work is cancelled." still excuses downtime.** Its periods stay, so an outage in that window three days later had 60 planned minutes, and was 100.000% excluding planned. Should an officer be warned that only a released withdrawal cancels it?
- **A rewording can repeat an outage that the engineers have taken back.** With the faults deleted and the withdrawal waiting, "Cards are still unavailable." got 200, and the reply doesn't mention the draft.
- **A name that's listed after its release can't be taken down.** After a rewording, version 1 still showed it to anyone.
- **A message with nothing visible isn't "blank".** One of just U+200B, U+FEFF or U+0000 is published, and replaces the words that were there.
- **The rule on "unavailable" sees only plain letters.** With a soft hyphen in it, as pasted text may have, or a Cyrillic "а", the word is published on a notice that was only degraded. So is "down", as README.md says.
- **The screen's known gaps are real:** "ePay Hub" passes for `payhub`, "1edger" for `ledger`, and `Big&nbsp;Iron` or `Big%20Iron` for "Big Iron".
- **An ongoing notice takes in a separate incident.** A fault two days after the first had ended was drafted into the same notice, since that end hadn't been released.
- **`GET /drafts` gets 504 after 30 s** in the extreme case that NOTES.md gives. With a `payment_type` it took 3.5 s.
- **Versions have no limit.** Those 150 rewordings of 200,000 periods left about 570 MB in memory and on disk, and a restart took 9 s.
- **A restart with the same `ADMIN_NAME` logs a false warning,** "no working admin has the admin's name", and advises a new name. That admin still works.
