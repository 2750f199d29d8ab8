# Payment Incident Notices

This is an HTTP service for a bank. It turns the bank's private record of system faults into public status notices, and into a monthly availability figure for each kind of payment. Merchants learn whether they could take payments, and the names of the bank's systems stay inside the bank.

## How it works

A **payment type**, such as "Card payments", is what the public knows. Engineers give each one a private **map** of its **routes**, which are the ways that a payment can get through. A route requires some internal **systems**, and each of those can have **backups**. A route is down when a system that it requires is down, along with all of that system's backups.

Engineers enter a **fault** for each time that a system was down, and the service works out what that meant for each payment type:
- It was **unavailable** when every one of its routes was down.
- It was **degraded** when a system that a route normally uses was down, but payments could still get through by a backup or another route. A fault in an idle backup isn't reported.

An **incident** is an unbroken stretch of degraded or unavailable time. For each one the service writes a **draft**, which lists those **periods** and has a message. It stays private until a communications **officer** releases it as a public **notice**. The released notices add up to each month's **figure**, in which degraded minutes count as available and are shown beside the percentage. So an outage whose draft is never released is missing from the figures.

When an engineer corrects a fault, the service drafts an **amendment**. Releasing that changes the notice and the figure together, and the public can still read what each said before. Planned maintenance goes through the same steps, and is published as an **announcement**.

## Running it

Build the server, and start it with a name and a password for its first admin:

    stet build
    ADMIN_NAME=root ADMIN_PASSWORD='a long password' tmp/main

It listens on `HOST` and `PORT` (127.0.0.1:8080), and keeps its data in the folder `DATA` (data). **Keep its log private,** since that can name internal systems.

This example takes an outage from its faults to a public notice, and then corrects it. Run it in another shell, against a server that has no data yet. It needs curl 7.82 or later.

```sh
api=127.0.0.1:8080
call() { curl -sS -w '\n' -X "$2" "$api$3" -H "Authorization: Bearer $1" ${4:+--json "$4"}; }
field() { grep -o "\"$1\":\"[^\"]*" | head -1 | cut -d'"' -f4; }
log_in() { curl -sS $api/login -d "name=$1&password=a+long+password" | field token; }
release() { call $olga POST /drafts/$(call $olga GET /drafts | field id)/release "$1"; }

root=$(log_in root)
call $root POST /staff '{"name": "eve", "password": "a long password", "role": "engineer"}'
call $root POST /staff '{"name": "olga", "password": "a long password", "role": "officer"}'
eve=$(log_in eve) olga=$(log_in olga)

# Card payments need the ledger, or else its standby.
call $olga POST /payment-types '{"id": "cards", "name": "Card payments", "tracked_from": "2026-12-01T00:00:00Z"}'
call $eve PUT /systems/ledger '{"aliases": ["Big Iron"]}'
call $eve PUT /systems/standby '{}'
call $eve PUT /maps/cards '{"routes": [{"requires": [{"system": "ledger", "backups": ["standby"]}]}]}'

# Degraded for 30 minutes, and then unavailable for 30.
call $eve POST /faults '{"system": "ledger", "start": "2026-12-10T09:00:00Z", "end": "2026-12-10T10:00:00Z"}'
fault=$(call $eve POST /faults '{"system": "standby", "start": "2026-12-10T09:30:00Z"}' | field id)
release '{"message": "BIG-IRON failed."}'  # refused
release '{}'                               # released as drafted

# The standby turns out to have come back after ten minutes.
call $eve PATCH /faults/$fault '{"end": "2026-12-10T09:40:00Z"}'
release '{}'
curl $api/notices
curl $api/availability/cards/2026-12       # 99.932%, amended to 99.977%
```

The last two commands need no login. The first shows version 2 of the notice, which says "Card payments: unavailable for 10 minutes and degraded for 50 minutes". The second shows December's figure, with an amendment for each of the two releases.

## Three things to be careful of

- **A `PUT` drops whatever it leaves out.** `PUT /systems/ledger` with `{}` removes the ledger's aliases, which can then be published. A map that's sent without its `changes` loses them. So read what's there, and send all of it back with your edit.
- **Deleting a map drafts withdrawals of its past outages,** even though the faults are still stored. Releasing those tells the public that there was no disruption, and takes the outages out of the figures.
- **Rewording an announcement doesn't cancel it.** Whatever its new words say, its periods stay, and downtime in them can still count as planned. To cancel it, an engineer deletes the planned work, and an officer releases the draft that follows.

## Changing a map

When the real routes change, leave the map's `routes` as they are, and add `"changes": [{"from": TIME, "routes": […]}]`. Earlier faults are then still judged by the routes of their time. Editing the earlier routes corrects history, and drafts amendments.

## A notice's versions

Each version of a notice has a `kind`, which says how it came about:

| Kind | What happened |
|-|-|
| `original` | The incident was first released. |
| `amendment` | A correction changed its periods. |
| `withdrawal` | A correction left it with no periods. |
| `merger` | A correction joined it to an earlier incident, whose notice it points to by `merged_into`. |
| `rewording` | An officer changed only its words. A withdrawal or a merger keeps its kind when it's reworded. |

When incidents are joined, the earliest notice is amended. It alone gets the officer's message, and it's listed before its mergers. A merger says "NAME: this notice is now part of another.", with the payment type's name, or just the name if those words have an internal name in them. A merger that an earlier build stored keeps its words until it's reworded.

Announcements have the same form, with "announcement" in those words, and never appear among the notices.

## A progress update

An officer can change the words of a notice or an announcement at once, with no draft. This goes on from the first example, and needs GNU `date`:

```sh
for system in ledger standby; do
  call $eve POST /faults '{"system": "'$system'", "start": "'$(date -u +%FT%H:%M:00Z)'"}'
done
notice=$(release '{"message": "Cards are down. We expect them back within half an hour."}' | field id)

update='{"version": 1, "message": "We are still working on it. Next update at 14:00."}'
call $olga PATCH /notices/$notice "$update"  # version 2, a rewording
call $olga PATCH /notices/$notice "$update"  # refused, since 1 is no longer the latest
```

`version` is the one that the officer read. The result is the next version, which comes first in its list and has the payment type's present name. Its periods, the figures and the drafts stay as they were, and the earlier words stay readable. Sending the words that it already has makes no new version. A later release of a draft replaces the words.

## Planned maintenance

Engineers enter planned work as they do faults. The service drafts announcements from that and the map, and an officer releases them. What really happens is still entered as faults, so an announced window in which nothing went down costs nothing. This goes on from the examples above:

```sh
day=$(date -u -d '+6 days' +%F)
for system in ledger standby; do
  call $eve POST /maintenance '{"system": "'$system'", "start": "'$day'T02:00:00Z", "end": "'$day'T06:00:00Z"}'
done
release '{}'                               # a draft with "planned": true
curl "$api/announcements?upcoming=true"
```

Only a minute that hasn't begun can be announced or changed. So cancelling work that's under way drafts an amendment which ends with the current minute. Such a draft changes every minute, so release it promptly, or read it again.

Every figure has two fields for this:
- `planned_minutes` counts its unavailable minutes that were announced in time: a released announcement called the minute unavailable from at least 48 hours before it began, and without a break. A new version or a merger that still does so is no break. Announcing it as degraded doesn't count.
- `percent_excluding_planned` is (tracked − unavailable) / (tracked − planned), rounded down to three places. It's null if there's nothing to divide by.

**The service doesn't judge causes.** A crash during a window that was announced in time counts as planned. Say that cards are announced a week ahead as unavailable from 02:00 to 06:00, in a month of 31 days. The work is done by 02:30, but an unrelated crash takes cards down from 05:00 to 06:20. The month has 110 unavailable minutes, and 90 of them are planned, including the crash's first 60. It's 99.753% available, and 99.955% excluding planned.

## Which words can be published

**Internal names are refused.** A system's id and each of its aliases are internal names. The service screens every message and every payment type's name for them, whatever their case, accents or separators, and refuses one that it finds (422, `internal_name`). The screen is meant to catch slips, and NOTES.md says which spellings it finds.

**Look-alike letters don't hide a name.** A letter matches a name's letter if, in either case, it is or looks like that letter in either case. So "Москва" is found in the Latin "MOCKBA", and `atm` in the Cyrillic "атмосфера". Two look-alikes of one Latin letter match each other, but two different Latin letters never do. These are the look-alikes, and **any others are missed**:

| Script | Letters |
|-|-|
| Cyrillic | `А В С Е Н І Ӏ Ј К М О Р Ԛ Ѕ Т Ԝ Х У Ү а с ԁ е һ і ј ӏ о р ԛ ѕ ѵ ԝ х у` |
| looks like | `A B C E H I I J K M O P Q S T W X Y Y a c d e h i j l o p q s v w x y` |
| Greek | `Α Β Ε Η Ι Κ Μ Ν Ο Ρ Τ Χ Υ Ζ α ϲ ι κ ο ρ υ ν χ γ` |
| looks like | `A B E H I K M N O P T X Y Z a c i k o p u v x y` |

**The word "unavailable" needs such a period.** If a draft has no unavailable period, an officer's message can't contain that word, in any mix of upper and lower case, or in any sense: "never unavailable" is refused too (422, `not_unavailable`). Reword it, or send no message, which this rule never refuses. A rewording goes by the periods of its notice or announcement, so a withdrawal or a merger can never be given the word. Other words, such as "down", aren't judged.

**Text has to be readable.** An officer's message, or a payment type's new name, gets 400 if it has only white space and invisible characters, or has a control character other than a tab, a line feed or a carriage return. What's already stored still loads, and can be released under its stored name.

## The API

Bodies are JSON. Times are RFC 3339, in whole minutes, and a period doesn't include its `end`, which is null while it's ongoing. A failure has an `error` code and a `message`. Where a reply has a `next`, pass that as `?from=` for the next page, and set its size with `?limit=` (50, or up to 200).

| Who | Endpoint | What it does |
|-|-|-|
| Anyone | `GET /payment-types` | Lists the payment types |
| | `GET /notices?payment_type=` | Lists the notices, last released or reworded first, whatever the clock says |
| | `GET /notices/:id`, `GET /notices/:id/versions/:version` | Shows a notice as it is, or as it was. Versions count from 1 |
| | `GET /announcements?payment_type=&upcoming=`, `GET /announcements/:id`, `GET /announcements/:id/versions/:version` | The same for announcements. `upcoming=true` keeps those with a period that hasn't ended |
| | `GET /availability/:type` | Lists each month's figure, and how often it was amended |
| | `GET /availability/:type/:month` | Shows a figure, and each amendment with its `before`, its `after` and its notice |
| | `POST /login` | Takes a `name` and a `password`, and returns a bearer `token` |
| | `GET /healthz` | Says that the server is up |
| Engineer | `GET /systems`, `PUT` or `DELETE /systems/:id` | Keeps the internal systems, each with its `aliases` |
| | `GET`, `PUT` or `DELETE /maps/:type` | Keeps a payment type's `routes`, and later `changes` to them |
| | `GET /faults?system=`, `POST /faults`, `PATCH` or `DELETE /faults/:id` | Keeps the faults, each with a `system`, a `start` and perhaps an `end` |
| | `GET /maintenance?system=`, `POST /maintenance`, `PATCH` or `DELETE /maintenance/:id` | Keeps the planned work, in the form of faults, and lists it as `maintenance`. Its `end` has to be still to come (400, `in_past`), and within 366 days (400, `too_far`) |
| Engineer or officer | `GET /drafts?payment_type=` | Lists what's waiting for release, latest start first. `planned` says whether it's an announcement |
| Officer | `POST /drafts/:id/release` | Releases a draft, with its own `message` or the one that's sent. It gets 422 and the `names` if it has any internal ones, and 409 if the draft has changed since it was read |
| | `PATCH /notices/:id`, `PATCH /announcements/:id` | Rewords one, given the `version` that was read and a `message`. It gets 409, `stale_version`, unless that version is the latest, and 422 for words that a release would be refused for |
| | `POST /payment-types`, `PATCH` or `DELETE /payment-types/:id` | Adds a payment type, changes its `name`, or removes an unused one |
| Admin | `GET` or `POST /staff`, `DELETE /staff/:id` | Keeps the accounts. Only a later admin can remove an admin |
| All staff | `POST /password`, `POST /logout` | Changes `password` to `new_password`, or ends the session |

## Looking after the server

### Upgrading

Take a backup before you upgrade, since an earlier build can't be relied on to open the data again. Data from any earlier build loads as it is, and data from before there were announcements has no planned minutes.

### Replacing an admin

1. Restart the server on the same data, with a new `ADMIN_PASSWORD` and an `ADMIN_NAME` that no account has ever had. That adds an admin, and removes nobody.
2. Log in as the new admin, and find the old one's `id` in `GET /staff`.
3. Send `DELETE /staff/:id`. The old admin's tokens and password stop working at once, and starting with the old settings doesn't bring them back.
4. Read `GET /staff` again. The accounts that the old admin added are still there, so remove any that you don't know, or whose password they may still know.

An admin can remove any admin who was added earlier, but not themselves or a later one. Admins who were all added before the server kept their order can't remove one another, so begin at step 1 for them too.

### If the clock is set back

Each release or rewording still comes first in its list. A month's amendment counts the minutes up to the clock or, if that's later, as far as the month's previous amendment did, in both its `before` and its `after`. These limits remain:
- A figure is shown as of the clock. Until that has caught up, the figure can have fewer minutes than its last amendment, and a month that hasn't begun isn't shown.
- A notice's release is dated by the clock, so `released_at` and `amended_at` can be out of order. Go by the order of the list.
- An ongoing notice adds to a figure with no amendment. If minutes that it added since the month's last amendment are ahead of the clock again, a correction to just those adds no amendment.
- A fault can't be given a time that's ahead of the clock, and a notice's draft that has such a time waits until it has come (409).
- Nothing before the latest release can be announced, or changed in an announcement.

## What's proved, and what's only tested

In short, these are proved for every input:
- A notice's periods call a payment type unavailable only when every route was down, going by the faults and the map as they were when its draft was released.
- The figures add up what was released, and count each minute once.
- No earlier version of a notice is ever changed or removed.
- No notice or announcement is released with an internal name in it, spelled exactly as it was listed.
- No public reply depends on the systems, the maps, the faults or the planned work.

These are only tested: finding a name that's spelled in another way, who may read the private data, the drafted words, the order of the notices, and what happens in a race or a crash. Beyond the word "unavailable", nothing checks that an officer's own message is true, or that it doesn't describe a system in other words.

`stet prove --thorough` runs the proofs, and `stet test --thorough --scripts` runs the tests. One more test, slow/ten_routes.stet, says how to run it by hand. The rest of this page has the details.

### Proved of every endpoint that saves anything

These hold of any endpoint that's added later too, because src/state/rules.stet asks for them.

Notices and announcements:
- A notice's periods call a minute unavailable only if every route of that time was down, going by the faults and the map that were stored at its release. They call it degraded only if a route still worked, and a system that some route normally uses was down. A rewording is the exception, since it repeats the periods of the version before, even if the faults have been corrected.
- An announcement's periods follow the planned work and the map by the same rules, or repeat what was already announced.
- No change makes a minute both unavailable and degraded.
- One that's merged away is saved with no periods, and with a merger's fixed words or just its payment type's name.

Their words:
- No new version has a listed system's id or alias, exactly as that was listed, in its message or in its payment type's name or id.
- No new version says "unavailable", in capitals or not, unless it has an unavailable period, or its message is the drafted one or a merger's fixed words.

The figures:
- A minute comes to count as announced in time only while it's at least 48 hours away by the server's clock. It counts only for as long as an announcement calls it unavailable. Once it has begun, no change alters that, or what was announced of it.
- A change that moves a month's figure, up to the clock or as far as its last amendment counted, also records an amendment. That goes from the figure before to the figure after, both counted to the later of those times. Finding how far the last one counted is only tested. The proof leaves out a count that's past both the clock and the latest release, and it's only tested that there's never one.

The record:
- Nothing edits or removes an earlier version or a figure's amendment, or changes a notice or an announcement without keeping the version before.
- Nothing changes a `tracked_from`, or removes a payment type that has a notice or an announcement.
- A change to the systems, the maps, the faults or the planned work changes nothing that's public.

### Proved of the functions that the endpoints call

Drafts:
- A draft's periods say just what happened in its stretch of time. A planned draft's say what's planned of the minutes to come, and what was announced of the rest.
- Each minute that the notices or the announcements have wrong is in a draft.
- A page of drafts is newest first. It leaves out one that was asked for only if it's full, of drafts or of periods, and has none that's older.

Releases:
- Once its draft has been found, a release is refused in just three cases: its words fail the screen for internal names, it's a notice that gives a time that hasn't come, or the officer's message says "unavailable" and the draft has no such period.
- Any other release saves the draft's periods, with the officer's message or else the drafted one. The public periods then match the draft for its stretch of time, and are unchanged for every other minute and payment type.
- Releasing an announcement changes no notice and no figure. Each of its unavailable minutes then counts as announced in time just if it already did, or is at least 48 hours away. Outside the draft's stretch of time, no minute gains or loses that.

Rewordings:
- Once its body has been read, a rewording is refused in just three cases: its id is unknown or of the other list, its version isn't the latest, or it has new words that fail the screen or the rule on "unavailable".
- If it's refused, or has the same words, it changes nothing. Otherwise it saves the next version, with that message, the payment type's present name, and the same periods and `merged_into`. Its kind is `rewording`, unless it's a withdrawal or a merger.
- A rewording changes no other notice or announcement, no figure and no figure's amendments. Nor does it change the faults, the planned work, the maps, or what the public has been told of any minute, which the drafts are worked out from.

What the public reads:
- Each figure counts the minutes of its calendar month, from `tracked_from` until now, that the stored notices call unavailable or degraded. It counts each once, however many notices cover it. Its planned minutes are just those unavailable ones that were announced in time.
- Both percentages are rounded down, so `percent_available` is 100 only if no minute was unavailable. The list of figures has every tracked month.
- Asking for an announcement's id as a notice is refused, and so is the other way round.
- No reply or refusal of the nine public GETs that read stored data depends on the systems, the maps, the faults or the planned work (src/privacy.stet). Every other endpoint but `/login` and `/healthz` needs someone to be signed in.

### Where the proofs stop

The proofs take the store and the calendar library to work as their authors say. They cover calls that return, and not one that panics or reaches a limit, nor how long a reply takes. That a handler passes its request to the proved function, and sends back the answer as JSON, is only tested.

Announcements are proved to go by a time that's no earlier than the server's clock. It's only tested that this time is no later than the clock or the latest release, so that a timely warning does count.

### Checked by the store on every change, and tested

- Only engineers change the systems, maps, faults and planned work, and only officers change what's public.
- Each new version of a notice or an announcement passes the screen for internal names and direction controls. Neither ever becomes the other.
- An earlier version is saved only as a copy of the one that was public until then.
- No new version of a notice has a period that starts or ends after its release, unless it's a rewording that repeats the periods of the version before. The proofs count an ongoing fault as down until it's given an end, so they don't rule that out.

### Only tested

- The screen finds the other spellings that NOTES.md describes, and any mix of case and listed look-alikes. It refuses direction controls, and passes ordinary words. Unreadable text is refused.
- Planned work's times are checked, and a clock that's set back doesn't reopen the minutes before the latest release.
- A release or a rewording gets the right refusal when several apply.
- Each release or rewording comes first in its list, and an amended notice comes before its mergers.
- A rewording leaves the drafts and their ids as they were. Of two officers who reword the same version at once, just one succeeds.
- The next page of drafts begins in the right place. A draft is found by its id, which is the one that earlier builds gave it, and is refused if it has changed.
- A release leaves the other drafts as they were, and no two notices report the same minute.
- The drafted words and a merger's fixed words are right, and a merger has just the name only if those fail the screen.
- The pages of notices, announcements and amendments are right, including `upcoming`, and each list has only its own kind.
- A figure's amendment points to the right notice. A figure that didn't move, up to the clock or as far as it was last counted, gets none.
- A removed admin is locked out, and only a later admin can remove one. A new admin's rank is proved to be above every stored account's, and the accounts library compares the ranks.
- Only the right roles read the private data, and a released notice's or announcement's id gives nothing away.
- The service copes with races, crashes and full quotas, including nearly all faults or planned work being on one shared system, and maps with many changes.
