# Payment Incident Notices

An HTTP service that turns private fault timelines into public status notices and monthly availability figures for each kind of payment.

Engineers map the systems that each payment type needs, and enter faults. The service works out when each type was degraded or unavailable, and drafts notices under its public name. A communications officer releases them. A later correction drafts an amendment, whose release visibly amends both the notice and the figures. An officer can reword a notice at any time. Planned maintenance is announced in the same way, and shown apart in the figures.

## Running it

    stet build
    ADMIN_NAME=root ADMIN_PASSWORD='a long password' tmp/main

It listens on `HOST` and `PORT` (127.0.0.1:8080), and keeps its data in the folder `DATA` (data). **Keep its log private,** since that can name internal systems. In another shell:

```sh
api=127.0.0.1:8080
call() { curl -sS -w '\n' -X "$2" "$api$3" -H "Authorization: Bearer $1" ${4:+--json "$4"}; }
field() { grep -o "\"$1\":\"[^\"]*" | head -1 | cut -d'"' -f4; }
log_in() { curl -sS $api/login -d "name=$1&password=a+long+password" | field token; }
release() { call $olga POST /drafts/$(call $olga GET /drafts | field id)/release "$1"; }

root=$(log_in root)
call $root POST /staff '{"name": "eve", "password": "a long password", "role": "engineer"}'
call $root POST /staff '{"name": "olga", "password": "a long password", "role": "officer"}'
eve=$(log_in eve) olga=$(log_in olga)

# Card payments need the ledger, or else its standby.
call $olga POST /payment-types '{"id": "cards", "name": "Card payments", "tracked_from": "2026-12-01T00:00:00Z"}'
call $eve PUT /systems/ledger '{"aliases": ["Big Iron"]}'
call $eve PUT /systems/standby '{}'
call $eve PUT /maps/cards '{"routes": [{"requires": [{"system": "ledger", "backups": ["standby"]}]}]}'

# Degraded for 30 minutes, and then unavailable for 30.
call $eve POST /faults '{"system": "ledger", "start": "2026-12-10T09:00:00Z", "end": "2026-12-10T10:00:00Z"}'
fault=$(call $eve POST /faults '{"system": "standby", "start": "2026-12-10T09:30:00Z"}' | field id)
release '{"message": "BIG-IRON failed."}'  # refused
release '{}'                               # released as drafted

# The standby turns out to have come back after ten minutes.
call $eve PATCH /faults/$fault '{"end": "2026-12-10T09:40:00Z"}'
release '{}'
curl $api/notices
curl $api/availability/cards/2026-12       # 99.932%, amended to 99.977%
```

## A progress update

An officer can change the words of a notice or an announcement at once, with no draft. Going on from above, with GNU `date`:

```sh
for system in ledger standby; do
  call $eve POST /faults '{"system": "'$system'", "start": "'$(date -u +%FT%H:%M:00Z)'"}'
done
notice=$(release '{"message": "Cards are down. We expect them back within half an hour."}' | field id)

update='{"version": 1, "message": "We are still working on it. Next update at 14:00."}'
call $olga PATCH /notices/$notice "$update"  # version 2, a rewording
call $olga PATCH /notices/$notice "$update"  # refused, since 1 is no longer the latest
```

`version` is the one that the officer read. The result is the next version, which comes first in its list and has the payment type's present name. Its periods, the figures and the drafts stay as they were, and the earlier words stay readable. Sending the words that it already has makes no new version. A later release of a draft replaces the words.

## Planned maintenance

Engineers enter planned work as they do faults. The service drafts announcements from that and the map, and an officer releases them. What really happens is still entered as faults, so an announced window in which nothing went down costs nothing. Going on from above, with GNU `date`:

```sh
day=$(date -u -d '+6 days' +%F)
for system in ledger standby; do
  call $eve POST /maintenance '{"system": "'$system'", "start": "'$day'T02:00:00Z", "end": "'$day'T06:00:00Z"}'
done
release '{}'                               # a draft with "planned": true
curl "$api/announcements?upcoming=true"
```

Only a minute that hasn't begun can be announced or changed. So cancelling work that's under way drafts an amendment which ends with the current minute. Such a draft changes every minute, so release it promptly, or read it again.

Every figure has two fields for this:
- `planned_minutes` counts its unavailable minutes that were announced in time: a released announcement called the minute unavailable from at least 48 hours before it began, and without a break. A new version or a merger that still does so is no break. Announcing it as degraded doesn't count.
- `percent_excluding_planned` is (tracked − unavailable) / (tracked − planned), rounded down to three places. It's null if there's nothing to divide by.

**The service doesn't judge causes.** A crash during a window that was announced in time counts as planned. Say that cards are announced a week ahead as unavailable from 02:00 to 06:00, in a month of 31 days. The work is done by 02:30, but an unrelated crash takes cards down from 05:00 to 06:20. The month has 110 unavailable minutes, and 90 of them are planned, including the crash's first 60. It's 99.753% available, and 99.955% excluding planned.

Data from any earlier build loads as it is, and data from before announcements has no planned minutes. An earlier build can't be relied on to open it again, so take a backup before you upgrade.

## If the clock is set back

Each release or rewording still comes first in its list. A month's amendment counts the minutes up to the clock or, if that's later, as far as the month's previous amendment did, in both its `before` and its `after`. These limits remain:
- A figure is shown as of the clock. Until that has caught up, the figure can have fewer minutes than its last amendment, and a month that hasn't begun isn't shown.
- A notice's release is dated by the clock, so `released_at` and `amended_at` can be out of order. Go by the order of the list.
- An ongoing notice adds to a figure with no amendment. If minutes that it added since the month's last amendment are ahead of the clock again, a correction to just those adds no amendment.
- A fault can't be given a time that's ahead of the clock, and a notice's draft that has such a time waits until it has come (409).
- Nothing before the latest release can be announced, or changed in an announcement.

## Replacing an admin

1. Restart the server on the same data, with a new `ADMIN_PASSWORD` and an `ADMIN_NAME` that no account has ever had. That adds an admin, and removes nobody.
2. Log in as the new admin, and find the old one's `id` in `GET /staff`.
3. Send `DELETE /staff/:id`. The old admin's tokens and password stop working at once, and starting with the old settings doesn't bring them back.
4. Read `GET /staff` again. The accounts that the old admin added are still there, so remove any that you don't know, or whose password they may still know.

An admin can remove any admin who was added earlier, but not themselves or a later one. Admins who were all added before the server kept their order can't remove one another, so begin at step 1 for them too.

## The API

Bodies are JSON. Times are RFC 3339, in whole minutes, and a period doesn't include its `end`, which is null while it's ongoing. A failure has an `error` code and a `message`. Where a reply has a `next`, pass that as `?from=` for the next page, and set its size with `?limit=` (50, or up to 200).

| Who | Route | What it does |
|-|-|-|
| Anyone | `GET /payment-types` | Lists the payment types |
| | `GET /notices?payment_type=` | Lists the notices, last released or reworded first, whatever the clock says |
| | `GET /notices/:id`, `GET /notices/:id/versions/:version` | Shows a notice as it is, or as it was. Versions count from 1 |
| | `GET /announcements?payment_type=&upcoming=`, `GET /announcements/:id`, `GET /announcements/:id/versions/:version` | The same for announcements. `upcoming=true` keeps those with a period that hasn't ended |
| | `GET /availability/:type` | Lists each month's figure, and how often it was amended |
| | `GET /availability/:type/:month` | Shows a figure, and each amendment with its `before`, its `after` and its notice |
| | `POST /login` | Takes a `name` and a `password`, and returns a bearer `token` |
| | `GET /healthz` | Says that the server is up |
| Engineer | `GET /systems`, `PUT` or `DELETE /systems/:id` | Keeps the internal systems, each with its `aliases` |
| | `GET`, `PUT` or `DELETE /maps/:type` | Keeps a payment type's `routes`, and later `changes` to them |
| | `GET /faults?system=`, `POST /faults`, `PATCH` or `DELETE /faults/:id` | Keeps the faults, each with a `system`, a `start` and perhaps an `end` |
| | `GET /maintenance?system=`, `POST /maintenance`, `PATCH` or `DELETE /maintenance/:id` | Keeps the planned work, in the form of faults, and lists it as `maintenance`. Its `end` has to be still to come (400, `in_past`), and within 366 days (400, `too_far`) |
| Engineer or officer | `GET /drafts?payment_type=` | Lists what's waiting for release, latest start first. `planned` says whether it's an announcement |
| Officer | `POST /drafts/:id/release` | Releases a draft, with its own `message` or the one that's sent. It gets 422 and the `names` if it has any internal ones, and 409 if the draft has changed since it was read |
| | `PATCH /notices/:id`, `PATCH /announcements/:id` | Rewords one, given the `version` that was read and a `message`. It gets 409, `stale_version`, unless that version is the latest, and 422 for words that a release would be refused for |
| | `POST /payment-types`, `PATCH` or `DELETE /payment-types/:id` | Adds a payment type, changes its `name`, or removes an unused one |
| Admin | `GET` or `POST /staff`, `DELETE /staff/:id` | Keeps the accounts. Only a later admin can remove an admin |
| All staff | `POST /password`, `POST /logout` | Changes `password` to `new_password`, or ends the session |

**Maps.** A route is down when any system that it `requires` is down along with all of that system's `backups`. Once the real routes have changed, leave `routes` as it is, and add `"changes": [{"from": TIME, "routes": […]}]`, so that earlier faults are still judged by the routes of their time. Editing the earlier routes corrects history, and drafts amendments.

**Notices.** Each version's `kind` is `original`, `amendment`, `rewording`, `withdrawal` or `merger`. A withdrawal or a merger keeps its kind when it's reworded. When a correction joins two incidents, the earlier notice is amended, and the later one points to it by `merged_into`. The officer's message goes only to the amended one, which is listed before its mergers. A merger says "NAME: this notice is now part of another.", with the payment type's name, or just the name if those words would fail the screen. One that an earlier build stored keeps its words until it's reworded. Announcements have the same form, with "announcement" in those words, and never appear among the notices.

**Unreadable text.** An officer's message, or a payment type's new name, gets 400 if it has only white space and invisible characters, or has a control character other than a tab, a line feed or a carriage return. What's already stored still loads, and can be released under its stored name.

**Look-alike letters.** In the screen for internal names, a letter matches a name's letter if, in either case, it is or looks like that letter in either case. So "Москва" is found in the Latin "MOCKBA", and `atm` in the Cyrillic "атмосфера". Two look-alikes of one Latin letter match each other, but two different Latin letters never do. These are the look-alikes, and **any others are missed**:

| Script | Letters |
|-|-|
| Cyrillic | `А В С Е Н І Ӏ Ј К М О Р Ԛ Ѕ Т Ԝ Х У Ү а с ԁ е һ і ј ӏ о р ԛ ѕ ѵ ԝ х у` |
| looks like | `A B C E H I I J K M O P Q S T W X Y Y a c d e h i j l o p q s v w x y` |
| Greek | `Α Β Ε Η Ι Κ Μ Ν Ο Ρ Τ Χ Υ Ζ α ϲ ι κ ο ρ υ ν χ γ` |
| looks like | `A B E H I K M N O P T X Y Z a c i k o p u v x y` |

**The word "unavailable".** If a draft has no unavailable period, an officer's message can't contain that word, in any mix of upper and lower case, or in any sense: "never unavailable" is refused too (422, `not_unavailable`). Reword it, or send no message, which this rule never refuses. A rewording goes by the periods of its notice or announcement, so a withdrawal or a merger can never be given the word. Other words, such as "down", aren't judged.

## What's checked

`stet prove --thorough` runs the proofs, and `stet test --thorough --scripts` the tests. slow/ten_routes.stet says how to run it by hand.

**Proved of every route that saves anything,** including any that's added later (`State.rules` in src/state.stet):
- A notice's periods call a minute unavailable only if, by the faults and the map that were stored when it was released, every route of that time was down. They call it degraded only if a route still worked, and a system that some route normally uses was down. The exception is a rewording, which repeats the periods of the version before, even if the faults have been corrected since.
- An announcement's periods give a minute a status only if the planned work and the map do, by the same rules, or it had already been announced so.
- A minute comes to count as announced in time only while it's at least 48 hours away by the server's clock, and counts only for as long as an announcement calls it unavailable. Once it has begun, no change alters that, or what was announced of it.
- No new version of a notice or an announcement is saved whose message, or whose payment type's name or id, contains a listed system's id or alias exactly as that was listed.
- No new version of either is saved with "unavailable" in its message, in capitals or not, unless it has an unavailable period, or the message is the drafted one or a merger's fixed words.
- A notice or an announcement that's merged away is saved with no periods, and with a merger's fixed words or just its payment type's name.
- A change that moves a month's figure, up to the clock or as far as its last amendment counted, also records an amendment. That goes from the figure before to the figure after, both counted to the later of those times. Finding how far the last one counted is only tested. The proof leaves out a count that's past both the clock and the latest release, and it's only tested that there's never one.
- No change makes a minute both unavailable and degraded, in the notices or in the announcements.
- No route edits or removes an earlier version or a figure's amendment, or changes a notice or an announcement without keeping the version before. Nor does one change a `tracked_from`, or remove a payment type that has a notice or an announcement.
- A change to the systems, the maps, the faults or the planned work changes nothing that's public.

**Proved of the functions that the routes call,** for every input:
- A draft's periods say just what happened in its stretch of time. A planned draft's say what's planned of the minutes to come, and what was announced of the rest. Each minute that the notices or the announcements have wrong is in a draft. A page of drafts is newest first, and leaves out one that was asked for only if it's full, of drafts or of periods, and has none that's older.
- Once its draft has been found, a release is refused in just three cases: its words fail the screen for internal names, it's a notice that gives a time that hasn't come, or the officer's message says "unavailable" and the draft has no such period.
- Any other release saves the draft's periods, with the officer's message or else the drafted one. The public periods then match the draft for its stretch of time, and are unchanged for every other minute and payment type.
- Releasing an announcement changes no notice and no figure. Each of its unavailable minutes then counts as announced in time just if it already did, or is at least 48 hours away. Outside the draft's stretch of time, no minute gains or loses that.
- Once its body has been read, a rewording is refused just when its id is unknown or of the other list, its version isn't the latest, or it has new words that fail the screen or the rule on "unavailable". If it's refused, or has the same words, it changes nothing. Otherwise it saves the next version, with that message, the payment type's present name, and the same periods and `merged_into`. Its kind is `rewording`, unless it's a withdrawal or a merger.
- A rewording changes no other notice or announcement, no figure and no figure's amendments. Nor does it change the faults, the planned work, the maps, or what the public has been told of any minute, which the drafts are worked out from.
- Each figure that's shown counts the minutes of that calendar month, from `tracked_from` until now, that the stored notices call unavailable or degraded. It counts each once, however many cover it. Its planned minutes are just those unavailable ones that were announced in time. Both percentages are their shares rounded down, so `percent_available` is 100 only if no minute was unavailable. The list of figures has every tracked month.
- Asking for an announcement's id as a notice is refused, and so is the other way round.
- No reply or refusal of the nine public GETs that read stored data depends on the systems, the maps, the faults or the planned work (src/privacy.stet). Every other route but `/login` and `/healthz` needs someone to be signed in.

**Where the proofs stop.** They take the store and the calendar library to work as their authors say. They cover calls that return, and not one that panics or reaches a limit, nor how long a reply takes. That a handler passes its request to the proved function, and sends back the answer as JSON, is only tested.

Announcements are proved to go by a time that's no earlier than the server's clock. It's only tested that this time is no later than the clock or the latest release, so that a timely warning does count.

**Checked by the store on every change,** and tested:
- Only engineers change the systems, maps, faults and planned work, and only officers change what's public.
- Each new version of a notice or an announcement passes the screen for internal names and direction controls. Neither ever becomes the other.
- An earlier version is saved only as a copy of the one that was public until then.
- No new version of a notice has a period that starts or ends after its release, unless it's a rewording that repeats the periods of the version before. The proofs count an ongoing fault as down until it's given an end, so they don't rule that out.

**Only tested:**
- That the screen finds the other spellings that NOTES.md describes and any mix of case and listed look-alikes, refuses direction controls, and passes ordinary words.
- That unreadable text is refused.
- The checks on planned work's times. That a clock which is set back doesn't reopen the minutes before the latest release.
- Which refusal a release or a rewording gets when several apply.
- That each release or rewording comes first in its list, and an amended notice before its mergers. That a rewording leaves the list of drafts and their ids just as they were. That of two officers who reword the same version at once, just one succeeds.
- Where the next page of drafts begins. Finding a draft by its id, and refusing one that has changed. That a release leaves the other drafts as they were, and no two notices report the same minute.
- What a merger's fixed words are, and that it has just the name only if they fail the screen.
- The drafted words, the pages of notices, announcements and amendments (including `upcoming`, and that each list has only its own kind), which notice an amendment points to, and that a figure which didn't move, up to the clock or as far as it was last counted, gets none.
- That a removed admin is locked out, and that only a later admin can remove one. A new admin's rank is proved to be above every stored account's, and the accounts library compares the ranks.
- That only the right roles read the private data, and that a released notice's or announcement's id gives nothing away.
- Races, crashes and the quotas' sizes, including nearly all faults or planned work being on one shared system, and maps with many changes.

Beyond the word "unavailable", nothing checks that an officer's own message is true, or that it doesn't describe a system in other words.
