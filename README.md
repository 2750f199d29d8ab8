# Payment Incident Notices

An HTTP service that turns private fault timelines into public status notices and monthly availability figures for each kind of payment.

Engineers map the systems that each payment type needs, and enter faults. The service works out when each type was degraded or unavailable, and drafts notices under its public name. A communications officer releases them. A later correction drafts an amendment, whose release visibly amends both the notice and the figures.

## Running it

    stet build
    ADMIN_NAME=root ADMIN_PASSWORD='a long password' tmp/main

It listens on `HOST` and `PORT` (127.0.0.1:8080), and keeps its data in the folder `DATA` (data). In another shell:

```sh
api=127.0.0.1:8080
call() { curl -sS -w '\n' -X "$2" "$api$3" -H "Authorization: Bearer $1" ${4:+--json "$4"}; }
field() { grep -o "\"$1\":\"[^\"]*" | head -1 | cut -d'"' -f4; }
log_in() { curl -sS $api/login -d "name=$1&password=a+long+password" | field token; }
release() { call $olga POST /drafts/$(call $olga GET /drafts | field id)/release "$1"; }

root=$(log_in root)
call $root POST /staff '{"name": "eve", "password": "a long password", "role": "engineer"}'
call $root POST /staff '{"name": "olga", "password": "a long password", "role": "officer"}'
eve=$(log_in eve) olga=$(log_in olga)

# Card payments need the ledger, or else its standby.
call $olga POST /payment-types '{"id": "cards", "name": "Card payments", "tracked_from": "2026-12-01T00:00:00Z"}'
call $eve PUT /systems/ledger '{"aliases": ["Big Iron"]}'
call $eve PUT /systems/standby '{}'
call $eve PUT /maps/cards '{"routes": [{"requires": [{"system": "ledger", "backups": ["standby"]}]}]}'

# Degraded for 30 minutes, and then unavailable for 30.
call $eve POST /faults '{"system": "ledger", "start": "2026-12-10T09:00:00Z", "end": "2026-12-10T10:00:00Z"}'
fault=$(call $eve POST /faults '{"system": "standby", "start": "2026-12-10T09:30:00Z"}' | field id)
release '{"message": "BIG-IRON failed."}'  # refused
release '{}'                               # released as drafted

# The standby turns out to have come back after ten minutes.
call $eve PATCH /faults/$fault '{"end": "2026-12-10T09:40:00Z"}'
release '{}'
curl $api/notices
curl $api/availability/cards/2026-12       # 99.932%, amended to 99.977%
```

## The API

Bodies are JSON. Times are RFC 3339, in whole minutes, and a period doesn't include its `end`, which is null while it's ongoing. A failure has an `error` code and a `message`. Where a reply has a `next`, pass that as `?from=` for the next page, and set its size with `?limit=` (50, or up to 200).

| Who | Route | What it does |
|-|-|-|
| Anyone | `GET /payment-types` | Lists the payment types |
| | `GET /notices?payment_type=` | Lists the notices, last released first |
| | `GET /notices/:id`, `GET /notices/:id/versions/:version` | Shows a notice as it is, or as it was. Versions count from 1 |
| | `GET /availability/:type` | Lists each month's figure, and how often it was amended |
| | `GET /availability/:type/:month` | Shows a figure, and each amendment with its `before`, its `after` and its notice |
| | `POST /login` | Takes a `name` and a `password`, and returns a bearer `token` |
| | `GET /healthz` | Says that the server is up |
| Engineer | `GET /systems`, `PUT` or `DELETE /systems/:id` | Keeps the internal systems, each with its `aliases` |
| | `GET`, `PUT` or `DELETE /maps/:type` | Keeps a payment type's `routes`, and later `changes` to them |
| | `GET /faults?system=`, `POST /faults`, `PATCH` or `DELETE /faults/:id` | Keeps the faults, each with a `system`, a `start` and perhaps an `end` |
| Engineer or officer | `GET /drafts?payment_type=` | Lists what's waiting for release, newest first |
| Officer | `POST /drafts/:id/release` | Releases a draft, with its own `message` or the one that's sent. It gets 422 and the `names` if the notice has any internal ones, and 409 if the draft has changed since it was read |
| | `POST /payment-types`, `PATCH` or `DELETE /payment-types/:id` | Adds a payment type, changes its `name`, or removes an unused one |
| Admin | `GET` or `POST /staff`, `DELETE /staff/:id` | Keeps the accounts |
| All staff | `POST /password`, `POST /logout` | Changes `password` to `new_password`, or ends the session |

**Maps.** A route is down when any system that it `requires` is down along with all of that system's `backups`. When the real routes change, leave `routes` as it is, and add `"changes": [{"from": TIME, "routes": […]}]`, so that earlier faults are still judged by the routes of their time. Editing the earlier routes corrects history, and drafts amendments.

**Notices.** Each version's `kind` is `original`, `amendment`, `withdrawal` or `merger`. When a correction joins two incidents, the earlier notice is amended, and the later one points to it by `merged_into`.

## What's checked

Proved, for every input:
- Given a map and the faults, a minute is derived as unavailable just when every route of that time was down, and otherwise as degraded just when a system that a route normally uses was down. A draft has no period but those that were derived.
- Given some periods and a stretch of time, a figure counts each of its unavailable and degraded minutes exactly once, however the periods overlap. Its percentage is 100 only if no minute was unavailable.
- A release fails if its message, or its payment type's name or id, contains an internal name exactly as that was listed.
- No route edits or removes an earlier version of a notice or a figure's amendment, or changes a notice without keeping the version before.

Checked by the store on every change, and tested:
- Only engineers change the systems, maps and faults, and only officers change what's public.
- No new version of a notice has an internal name in it, in any of the spellings that NOTES.md describes.

Only tested:
- Gathering the faults, notices and internal names from the store, the months' bounds, the drafted words and the replies' JSON.
- Every difference between the timeline and the notices gets a draft that can be released, no two notices report the same minute, the figures agree with the notices, and each release that changes a figure records an amendment.
- Only the right roles read the private data, and a fault that hasn't been released changes nothing that the public sees.
- Races, crashes and the quotas' sizes.

Nothing checks that an officer's own message is true, or that it doesn't describe a system in other words.
