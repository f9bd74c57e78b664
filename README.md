# Flood Situation Totals

An HTTP service that combines overlapping flood reports from villages, divisions and districts into
national figures, without adding the same displaced families twice.

Field officers post full counts and changes for their own areas. Coordinators get a best total, the
reports that add up to it, the claims that conflict with it and the areas that have gone quiet.

## Run it

    stet build
    ADMIN_NAME=admin ADMIN_PASSWORD='a long password' tmp/main

It listens on `HOST` and `PORT` (127.0.0.1:8080), and keeps its data in the folder `DATA` (data/).
The other two settings make the first coordinator. In another shell, set up a flood and an officer:

```sh
api() { curl -sS -X "$2" "127.0.0.1:8080$3" -H "Authorization: Bearer $1" ${4:+--json "$4"}; echo; }
field() { python3 -c "import json, sys; print(json.load(sys.stdin)['$1'])"; }
log_in() { curl -sS 127.0.0.1:8080/login -d "name=$1&password=a long password" | field token; }

admin=$(log_in admin)
api $admin PUT /floods/may '{"name": "May floods", "stale_after_hours": 12}'
api $admin PUT /sources/dmc '{"name": "Disaster Management Centre", "priority": 1}'
api $admin POST /areas '{"areas": [
  {"area": "lk.ratnapura", "name": "Ratnapura"},
  {"area": "lk.ratnapura.elapatha", "name": "Elapatha"},
  {"area": "lk.ratnapura.kuruwita", "name": "Kuruwita"},
  {"area": "lk.galle", "name": "Galle"}]}'
api $admin POST /accounts '{"name": "nimal", "password": "a long password", "role": "officer"}'
api $admin PUT /accounts/nimal/posting '{"source": "dmc", "areas": ["lk.ratnapura"]}'

nimal=$(log_in nimal)
report() { api $nimal POST /floods/may/reports "$1"; }
report '{"area": "lk.ratnapura.elapatha", "kind": "full", "families": 120}'
id=$(report '{"area": "lk.ratnapura", "kind": "full", "families": 500}' | field id)
report '{"area": "lk.ratnapura", "kind": "change", "since": "'$id'", "families": -40}'

api $admin GET /floods/may/areas/lk
```

The total is 460, since Elapatha's 120 are among Ratnapura's. Galle is listed as missing.

An area is a path, `lk.district.division.village`, and `lk` is the nation. **Load every area, even
those that are dry.** A sum counts as complete once all the places that were loaded have reported.

## Routes
Bodies are JSON. Send the token from `/login` as a bearer token. A failure is
`{"error": code, "message": …}`. A write can be retried safely with an `Idempotency-Key` header.

| Route | Who | What it takes or does |
|-|-|-|
| `GET /floods/:flood/areas/:area` | coordinators | The situation, as below |
| `POST /floods/:flood/reports` | the area's officers | `area`, `kind` (`full` or `change`), `families`, `since` (a report's id, for a change), and optionally `observed_at` (RFC 3339) |
| `GET /floods/:flood/areas/:area/reports` | those, and coordinators | The area's reports, last received first. Page with `?limit=` and `?from=`, which is the reply's `next` |
| `GET /reports/:id` | the same | One report. `is_current` says whether it's part of its source's figure |
| `POST /reports/:id/withdrawal` | that agency's officers there, and coordinators | `reason` |
| `PUT /floods/:code` | coordinators | `name`, and `stale_after_hours` (24 if left out) |
| `PUT /sources/:code` | coordinators | `name`, and `priority`, from 1 (the most trusted) to 1,000 |
| `POST /areas` | coordinators | Adds or renames `areas`, each with `area` and `name` |
| `DELETE /areas/:area` | coordinators | Removes one that has no places, officers or reports |
| `GET /floods`, `/sources`, `/areas/:area` | anyone logged in | What's been set up |
| `POST /accounts`, `GET /accounts` | coordinators | `name`, `password`, `role` (`officer` or `coordinator`) |
| `PUT /accounts/:name/posting` | coordinators | The `source` and `areas` that they report for |
| `PUT /accounts/:name/access` | coordinators | `is_disabled` |
| `GET /me`, `PUT /me/password`, `POST /logout` | anyone logged in | A new `password` needs the `old_password` |
| `POST /login`, `GET /healthz` | anyone | A login takes `name` and `password` |

The situation has four parts:
- `total`: its `families` (null if unknown), `status` (`fresh`, `stale` or `unknown`) and
  `stale_families`, each of its `sources`' share, and the `figures` that were added, each with its
  `reports`. Those reports' `families` add up to the total. The areas in `missing` aren't in it at
  all, so even a fresh total is only a lower bound until that's empty.
- `places`: the best total of each place directly inside, with its reports' ids. If the total's
  `basis` is `own_figure`, these are for comparison, and weren't added.
- `conflicts`: for each area with claims that disagree, the `chosen` one and those `rejected`.
- `quiet`: the `stale` and `unknown` areas, when each was `last_heard`, and the larger area that
  it's `covered_by`, if any.

NOTES.md says how figures are chosen.

## What's proved, and what's tested
**Proved, for every input:**
- No total has two figures about the same place, so a district's is never added to one for a place
  inside it, and two agencies' figures for an area are never added.
- The reports listed under `total` add up to its `families`. Each figure there is one full count
  and then changes, each straight after the report that it names.
- A total with no figures is unknown and has no number. One with a stale figure is stale. Adding
  places up drops none of their figures or gaps.
- Among an area's own figures, a fresh one is never passed over for a stale one, or for one from a
  less trusted source. Each that differs from the area's best total is among its rejected claims.
- No route alters or removes a stored report, other than to withdraw it, or files one outside the
  officer's areas or under another agency.

**Checked on every call:** those proofs rely on a figure's reports following one another, and on an
area's places each being given once. A request fails if either is false. Every write is also checked
against the rules in src/state.stet.

**Only tested:** finding each source's current reports, and so that a new full count replaces the
previous one; the choice between an area's own figure and its places'; the subtotals, and the lists
of conflicts and quiet areas. Those are compared with a plain model on generated histories. Tests
also cover who may read what, simultaneous reports, crashes and disk faults, and a flood in all
14,022 villages.

With 390,000 reports, from four agencies in every village, the nation's situation was 45 MB and took
1.4 s on four cores, with a peak of 400 MB of memory. A district's took 50 ms.
