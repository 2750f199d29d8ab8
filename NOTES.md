# Notes

## Rules that must always hold
1. A minute of downtime is counted once, however many faults or notices cover it.
2. A payment type is called unavailable only when every route that could carry it was down or, in an announcement, was planned to be. So an officer's message can have the word "unavailable" only if its draft, or what's being reworded, has such a period.
3. A notice or an announcement that contains a listed internal system name is never released, in any mix of case and listed look-alikes.
4. The public learns nothing about faults, planned work or the map until a communications officer releases it, and only engineers change those.
5. What was released is never rewritten in silence. Every earlier version of a notice or an announcement stays readable. A release that changes a figure, up to the clock or as far as its last amendment counted, adds an amendment that shows it before and after, whatever the clock says.
6. The monthly figures agree with the released notices and announcements.
7. A removed admin can do nothing, and no admin can remove a later one.
8. Downtime can't be excused afterwards. A minute counts as planned only if the public had 48 hours' unbroken warning that it would be unavailable. Releasing an announcement changes no notice and no figure, nor what was announced of a minute that has begun.
9. A rewording changes no period and no figure, and neither makes a draft nor takes one away. It follows only the version that the officer read, even if two officers act at once.
10. Merging a notice or an announcement leaves it stating no status or time of its own.

## Other rules
- Nothing that was released is taken down, even if a word in it is listed later. A rewording leaves that word readable in the earlier versions.
- A rewording is screened as a release is, with its payment type's id and present name. Its refusals come in the order 400, 404, `stale_version`, the screen's, `not_unavailable`. The words that it already has aren't screened, and don't bring it the present name.
- An internal name is also found whatever signs such as ™ or invisible characters are in it, and even inside a longer word, in any mix with the spellings that README.md gives. So "ace" blocks "replace", and "core-db-main" blocks "xcore-dbmain". The exception is a one-word name whose letters only meet across the space between two words, and leave out some letters of either, other than a plural's "s" or "es", as "atm" does in "at midnight". A word also ends wherever a Latin letter, or a listed look-alike, meets a letter of another script than its own.
- So "payhub" is found in "Pay Hub", "Pay Hubs", "当行のPay Hubで" and "ePay-Hub", but not in "ePay Hub" unless "Pay Hub" is listed as an alias. Nor is "ledger" found in "1edger", in small capitals, or in look-alikes that README.md doesn't list.
- A message or a payment type's name can't have an invisible character that sets the direction of text, such as U+202E, since that can make other letters display as a name (422, `text_direction`). Right-to-left scripts are allowed.
- The invisible characters that can't make up a whole message or name are those that Unicode calls default-ignorable, the blank Braille cell U+2800, and U+FFF9 to U+FFFB. Text that has only direction controls gets that 400, and not `text_direction`.
- `not_unavailable` comes after a release's other refusals. Only the draft's own periods count, and not those of the notices that it replaces. A drafted message that an officer sends back counts as their own.
- Names are screened at release. If a stored payment type's id fails that, as it may after the screen is made stricter, its releases are refused until the system is replaced by one with another id.
- A system can't be listed under a name that's in a payment type's id or name, nor the other way round (422).
- A fault can't start or end in the future, nor can a map's change be dated there (400, `in_future`). A notice's draft that gives a future time all the same, as from a map that was stored with one, can't be released (409). A time with seconds is refused, since rounding could make two faults overlap that never did.
- If a correction splits an incident, it keeps its one notice. An ongoing notice also takes in any later incident that's entered before its end is released. If an incident moves clear of its notice, that's withdrawn and a new one is drafted.
- Announcements are grouped, amended, merged and withdrawn as notices are, but never together with a notice. Faults play no part in them, and planned work plays none in notices.
- A minute has begun from its first instant, so at 03:00:00 the first that can be announced is 03:01. The 48 hours run from the instant of the release, and exactly 48 is enough.
- If the server's clock is set back, announcements go by the time of the latest release until the clock has passed it again, so that rule 8 holds of all that was public by then. So after a release under a clock that was far ahead, nothing before that time can be announced or changed. A rewording counts as a release here, and until then is dated a microsecond after the latest one, or the same as it if that would reach the next millisecond.
- Only releases of drafts give or break a warning. Work that's deleted and entered again, with no release in between, keeps its warning.
- Planned work that has ended stays listed, counts towards its quota and keeps its system in use until it's deleted. A `PATCH` of it gets `in_past`, unless that moves its end into the future.
- Months are in UTC. A percentage is rounded down to three places. It covers the part of the month between `tracked_from` and now, and is null if that's empty.
- A notice that's ongoing keeps adding to the figures until its end is released. The passing of time isn't an amendment, but a notice's first release is one, if it changes a figure. So is a release that moves only the planned minutes.
- An amendment is added even if its `before` and `after` are the same. That happens when an outage keeps its length, but moves across the time that its month was last counted to, or across a clock that's set back.
- A payment type's id and `tracked_from` are fixed. With no map, it has no outages. Each version of a notice keeps the name that it was released under.
- A system can't be removed while a map, a fault or planned work names it, nor a payment type that has a map, a notice or an announcement, even a withdrawn one (409).
- Each account has one role, which never changes. Admins come only from the server's settings. An admin chooses an account's first password, and so could act in either role through an account that they add.
- A removal that an admin isn't allowed gets 403, `outranked`. Which of two admins is later doesn't depend on the clock.
- Starting again with an `ADMIN_NAME` that's been used doesn't change that admin's password.
- A page of drafts ends before its `limit` if they'd have 100,000 periods between them, counting those of the notices that they replace. It always has at least one.
- `GET /drafts` works out every payment type's drafts. It can pass its 30 s (504) if nearly all of the quota's faults are on a system that each of 100 maps names hundreds of times. A `payment_type` still lists them.
- The quotas are 100 payment types, 2,000 systems, 100,000 faults and 10,000 pieces of planned work (409). A system has up to 10 aliases, a payment type up to 10 routes at a time, a route up to 20 required systems, and each of those up to 4 backups. A map may take 256 KiB, and a message 4,000 bytes.
