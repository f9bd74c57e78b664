# Flood Situation Totals

This is an HTTP service that tells flood coordinators in Sri Lanka how many families are displaced.
Several agencies count the same families, in villages, divisions and districts, and it combines their
reports into national figures without adding any family twice.

Field officers post full counts and changes for their own areas. Coordinators get a best total, the
reports that add up to it, the claims that conflict with it and the areas that have gone quiet. Once
they've checked a conflict, they can rule on it. They can also ask for one total for several areas,
such as a province or a river basin.

A *source* is an agency. A *figure* is one source's number for one area, which is a full count plus
the changes since it. An area's *places* are the areas directly inside it.

## Run it
Build the server and start it:

    stet build
    ADMIN_NAME=admin ADMIN_PASSWORD='a long password' tmp/main

It listens on `HOST` and `PORT` (127.0.0.1:8080), and keeps its data in the folder `DATA` (data/).
The other two settings make an admin, who's a coordinator that can also disable coordinators and
earlier admins. In another shell, which needs curl and Python, set up a flood and an officer,
file three reports and ask for the nation's situation:

```sh
api() { curl -sS -X "$2" "127.0.0.1:8080$3" -H "Authorization: Bearer $1" ${4:+--json "$4"}; echo; }
field() { python3 -c "import json, sys; print(json.load(sys.stdin)['$1'])"; }
log_in() { curl -sS 127.0.0.1:8080/login -d "name=$1&password=a long password" | field token; }

admin=$(log_in admin)
api $admin PUT /floods/may '{"name": "May floods", "stale_after_hours": 12}'
api $admin PUT /sources/dmc '{"name": "Disaster Management Centre", "priority": 1}'
api $admin POST /areas '{"areas": [
  {"area": "lk.ratnapura", "name": "Ratnapura"},
  {"area": "lk.ratnapura.elapatha", "name": "Elapatha"},
  {"area": "lk.ratnapura.kuruwita", "name": "Kuruwita"},
  {"area": "lk.galle", "name": "Galle"}]}'
api $admin POST /accounts '{"name": "nimal", "password": "a long password", "role": "officer"}'
api $admin PUT /accounts/nimal/posting '{"source": "dmc", "areas": ["lk.ratnapura"]}'

nimal=$(log_in nimal)
report() { api $nimal POST /floods/may/reports "$1"; }
report '{"area": "lk.ratnapura.elapatha", "kind": "full", "families": 120}'
id=$(report '{"area": "lk.ratnapura", "kind": "full", "families": 500}' | field id)
report '{"area": "lk.ratnapura", "kind": "change", "since": "'$id'", "families": -40}'

api $admin GET /floods/may/areas/lk
```

In the last reply, `total.families` is 460, since Elapatha's 120 are among Ratnapura's. Galle is in
`total.missing`, because nobody has reported on it.

An area is a path, `lk.district.division.village`, and `lk` is the nation. **Load every area, even
those that are dry.** A sum counts as complete once all the places that were loaded have reported.

## Routes
Bodies are JSON. Send the token from `/login` as a bearer token. A failure is
`{"error": code, "message": …}`. With an `Idempotency-Key` header, a write is safe to retry for a day.

| Route | Who | What it takes or does |
|-|-|-|
| `GET /floods/:flood/areas/:area` | coordinators | The situation, as below |
| `GET /floods/:flood/total?areas=` | coordinators | One total for 1 to 50 areas, separated by commas |
| `POST /floods/:flood/reports` | the area's officers | `area`, `kind` (`full` or `change`), `families`, `since` (a report's id, for a change), and optionally `observed_at` (RFC 3339) |
| `GET /floods/:flood/areas/:area/reports` | those, and coordinators | The area's reports, last received first. Page with `?limit=` and `?from=`, which is the reply's `next` |
| `GET /reports/:id` | the same | One report. `is_current` says whether it's part of its source's figure |
| `POST /reports/:id/withdrawal` | that agency's officers there, and coordinators | `reason` |
| `POST /floods/:flood/areas/:area/rulings` | coordinators | `use` (`figure`, `places` or `rules`), `report` (for `figure`), and a `reason` of 1 to 500 characters |
| `GET /floods/:flood/areas/:area/rulings` | the area's officers, and coordinators | The area's `rulings`, last made first, in pages like its reports. Each says whether it `is_standing` |
| `PUT /floods/:code` | coordinators | `name`, and `stale_after_hours`. If that's left out, a flood keeps its own, and a new one gets 24 |
| `PUT /sources/:code` | coordinators | `name`, and `priority`, from 1 (the most trusted) to 1,000 |
| `POST /areas` | coordinators | Adds or renames `areas`, each with `area` and `name` |
| `DELETE /areas/:area` | coordinators | Removes one that has no places, officers or reports |
| `GET /floods`, `/sources`, `/areas/:area` | anyone logged in | What's been set up |
| `POST /accounts`, `GET /accounts` | coordinators | `name`, `password`, `role` (`officer` or `coordinator`) |
| `PUT /accounts/:name/posting` | coordinators | The `source` and `areas` that they report for |
| `PUT /accounts/:name/access` | coordinators | `is_disabled` |
| `GET /me`, `PUT /me/password`, `POST /logout` | anyone logged in | A new `password` needs the `old_password` |
| `POST /login`, `GET /healthz` | anyone | A login takes `name` and `password` |

The situation has five parts:
- `total`: its `families` (null if unknown), `status` (`fresh`, `stale` or `unknown`) and
  `stale_families`, each of its `sources`' share, and the `figures` that were added, each with its
  `reports`. Those reports' `families` add up to the total. The areas in `missing` aren't in it at
  all, so even a fresh total is only a lower bound until that's empty.
- `places`: the best total of each place directly inside, with its reports' ids. If the total's
  `basis` is `own_figure`, these are for comparison, and weren't added.
- `conflicts`: for each area with claims that disagree, the `chosen` one and those `rejected`. A
  rejected claim `is_set_aside` if that area's ruling sets aside all of its figures. The `gap` is the
  furthest that any other is from the chosen one, or else 0. If that's an own figure that the area's
  ruling chose, and it has moved further since the ruling's `report`, the `gap` is that move. The
  largest `gap` comes first.
- `quiet`: the `stale` and `unknown` areas, when each was `last_heard`, and the larger area that
  it's `covered_by`, if any.
- `rulings`: those that stand on the area or anywhere inside it, each area before its places.

NOTES.md says how figures are chosen.

## For coordinators
**Withdrawing a count can bring back a delayed, older one.** The agency's figure goes back to the
newest of its counts that are left, even one that arrived late and never took effect. Say that it
counted 100 on Monday morning, and on Tuesday reported +400 and then counted 480. A count of 110 from
Monday noon arrives after that, and changes nothing. Withdraw the 480, and the figure is 110, not
500. So read the situation again after a withdrawal.

Withdraw a report that was filed by mistake. To make the total say what you found when you checked a
conflict, rule on it. Going on from the example above, another agency counts 900:

```sh
api $admin PUT /sources/red '{"name": "Red Cross", "priority": 3}'
api $admin POST /accounts '{"name": "sunil", "password": "a long password", "role": "officer"}'
api $admin PUT /accounts/sunil/posting '{"source": "red", "areas": ["lk.ratnapura"]}'
count='{"area": "lk.ratnapura", "kind": "full", "families": 900}'
id=$(api $(log_in sunil) POST /floods/may/reports "$count" | field id)

rule() { api $admin POST /floods/may/areas/lk.ratnapura/rulings "$1"; }
rule '{"use": "figure", "report": "'$id'", "reason": "Checked against the camp registers"}'
api $admin GET /floods/may/areas/lk
```

The total is now 900. The 460 is still in `conflicts`, set aside, with a `gap` of 0. If the Red
Cross goes on to count 90,000, that's the total, but nobody has checked it, so the `gap` is 89,100
until you rule again. There's only a conflict to show it while some other claim disagrees.

| `use` | What it does |
|-|-|
| `figure` | Chooses one agency's figure for the area. `report` is that figure's last report, which is the last of its `reports` in the conflict. It sets aside the other agencies' figures there, and every figure inside |
| `places` | Sets aside the area's own figures, whenever there's a figure inside. The total is then its places', even if some are `missing` |
| `rules` | Goes back to the usual rules |

A ruling only sets aside figures whose last report was received before it. **Any later report counts
as usual,** so a change of +1 to the 460 makes the total 461, and you'd have to rule again. A ruling
stands until the area's next one, or until its `report` is withdrawn, and it keeps a figure chosen
even once that's stale. An earlier ruling never comes back.

**Read the area's conflict again after you rule.** A report may have arrived just before the ruling,
and is then set aside whether or not you saw it. It adds nothing to the `gap`, so look through the
`rejected` claims.

A refused ruling stores nothing:

| Refusal | Why | What to do |
|-|-|-|
| 400 `bad_report` | `report` is missing from `figure`, comes with another `use`, or isn't of this flood and exactly this area | Correct it, or rule on that report's own area |
| 409 `not_latest` | The agency's figure has changed since that report, or it was replaced or withdrawn | Read the situation again, and check the new figure |
| 409 `nothing_to_rule` | `places` needs both an own figure and one inside, and `rules` needs a standing ruling | Nothing. There's no such choice to make |

### A total for a basin or a province
List its areas, at any level and in any order:

```sh
api $admin GET '/floods/may/total?areas=lk.ratnapura,lk.galle'
```

The total is 900, with Galle `missing`. The answer is all from one moment, and has `flood`, `as_of`
and three parts:
- `places`: each listed area's best total, as its own situation gives it, in order of their codes.
- `total`: those added up. It has the fields of a situation's `total`, but no `basis`.
- `disputed_by`: the best total of each larger area whose conflict rejects its places' total, set
  aside or not, in the form and order of `places`. It only has areas that contain a listed one, and
  are neither listed nor inside a listed one.

**If `disputed_by` isn't empty, read those areas' situations before you publish the total.** A
district may say 5,000 where its divisions add up to 30. Its dispute is with all of its places
together, so it may be about some that you didn't list.

**An area that's listed twice, or is inside another listed one, isn't added again.** So
`lk.ratnapura,lk.ratnapura.elapatha` gives 900, and Elapatha's 120 is in `places` only for comparison.
A district's figure is never shared out, so a division is `missing` if it's listed without its
district and only the district has reported. For conflicts and quiet areas, read the situations.

It's 400 if `areas` is left out or sent twice, and 400 `bad_areas` if it's empty, has an empty entry
or has more than 50. An unknown flood or area gets 404.

## For officers
A change says how many more or fewer families there are than at your agency's last report for the
area, and its `since` names that report. **It can't be a running total since an earlier count.**
After 100 and +20, a rise to 150 is +30 since the +20, and not +50 since the 100. If in doubt, send
a full count.

A refused report stores nothing. This is what to do next:

| Refusal | Why | What to do |
|-|-|-|
| 409 `not_latest` | The figure has changed since the report that you named. The message gives the last report's id and the figure | See whether that figure already has your families. If not, send just the difference, since that id. If you observed yours before that report, send an up-to-date full count |
| 409 `overtaken` | Your count is older than the figure's last change, whose time is in the message | Send an up-to-date count. Don't put a new time on the old number. One with no `observed_at` is taken to be from now, and is never overtaken |
| 409 `replaced` | A newer full count has replaced the report that you named | Look up the current reports in the area's list, and send a change since the last of them, or a full count |
| 409 `withdrawn` | The report that you named was withdrawn | The same |
| 409 `too_many_changes` | The full count already has 1,000 changes | Send a full count |
| 400 `bad_since` | `since` isn't your agency's report for that flood and area, or was observed after yours. Or it's missing from a change, or is on a full count | Correct `since` or `kind`, or send an up-to-date full count |
| 400 `out_of_range` | The figure would be below 0 or over 10,000,000 | Check the number and its sign, or send a full count |
| 400 `future_time`, `ancient_time` | `observed_at` is over five minutes ahead, or before 1970 | Check your device's clock, or leave the time out |
| 400 `unknown_area`, 403 `not_your_area` | The area isn't loaded, or isn't in your posting | Check its code, or ask a coordinator |

## If an admin's account is stolen
1. Restart the server on the same data, with a new `ADMIN_NAME` and `ADMIN_PASSWORD`. Until you've
   finished, use a `HOST` and `PORT` that only you can reach, so that the thief can't make more
   accounts.
2. Log in as the new admin. **A name that's already in use changes no account,** not even its
   password, and the thief may have taken the obvious ones. If you can't log in, read the server's
   log, and restart with another name.
3. Disable the stolen account, which ends its sessions. No earlier admin can disable the new one.

   ```sh
   admin2=$(log_in admin2)
   api $admin2 PUT /accounts/admin/access '{"is_disabled": true}'
   api $admin2 GET /accounts
   ```
4. **Check every account in that list, since any that the thief made still work.** It has them in the
   order that they were made, and doesn't say by whom. Disable each one that you can't vouch for,
   and any that the thief let back in. A name may only look like a colleague's, so copy it from the
   list, and percent-encode it in the path. Then read the list again.
5. Check what else a coordinator can change: postings, floods, sources' priorities, areas, rulings
   and withdrawals. Withdraw any reports that the thief filed, since they still count.

## Limits
- A report that the server dated while its clock was fast stays until it's withdrawn or replaced, and
  is fresh for that much longer. Until its time has passed, a count with a true `observed_at` doesn't
  replace it. **Withdraw the wrongly dated report first, and only then send a new count,** which would
  otherwise take its time.
- A count that's sent again with no time and no retry key (`Idempotency-Key`) is taken for a new one,
  and replaces newer changes.
- A count that gets 201 with `is_current` false had no effect, because its agency already has one that
  was observed later.
- An account files at most 100,000 reports in a flood, and then gets 409. Use another account.
- An area with a report can't be removed, even if that's withdrawn. If it was entered by mistake,
  it's `missing` in each flood until someone reports zero for it. That zero goes stale like any other
  count, and if it completes its division's places, it can replace the division's figure.
- Areas and priorities are shared by all floods, so changing them can change a finished flood's total.

## Speed and memory
These times are from four cores, with 393,000 reports from four agencies in all 14,022 villages, and
a ruling on each village. The server's memory peaked at about 420 MB.

| Request | Time |
|-|-|
| A district's situation, or one village's total | 50 ms |
| The nation's situation, which is 49 MB | 1.4 s |
| A total for all 25 districts, or for 50 villages spread over them | 1.2 s |
| A total for the nation, its districts and 24 divisions | 2.3 s |

Each listed area is worked out by itself, and so are the division and the district around it, for
`disputed_by`.

A request for a situation or a total is stopped after 10 s of CPU time. It may use 1 GiB of memory,
and then gets 507. Its reply grows with the changes since each full count, so **in a long flood, have
officers send a full count every day or two.** With 175 reports in each village's figure, the server
needed about 3 GB, and the nation's situation got 507, though a district's still took 0.3 s.

Retry keys need memory too. With the server limited to 256 MB and a key on each report, the nation's
situation failed from about 112,000 reports in a day.

## What's proved, and what's tested
**Proved of every situation, and of every total for several areas,** against the stored reports:
- `total` never has two figures about the same place. Each of the smallest loaded places that was
  asked about is under exactly one figure or one area in `missing`, and an area there that has
  reported is never wholly missing.
- Every total's reports add up to it. They're stored reports of that flood, none is withdrawn, and
  each rests on its agency's full count that was observed last.
- A figure is stale just when its last report is older than `stale_after_hours`, and a total with such
  a figure is stale. A total with no figures is unknown, and has no number.
- A situation lists an area in `quiet` as stale if it has reported, but has no fresh current report.
  One that hasn't reported, and has no such report inside it, is listed too, or is inside an unknown
  area that is.
- A total for several areas adds just the outermost ones' best totals, in whatever order they come.

**Proved of the figures that were found.** At least one is found for every area that has reported.
Finding the other agencies' figures there is only tested.
- Only an area's newest ruling can stand, and it never sets aside a figure whose last report was
  received after it. An area never chooses an own figure that its ruling sets aside. While a ruling
  for `figure` stands, that agency's figure is the total, unless another there or inside has been
  reported since.
- Among an area's own figures that aren't set aside, a fresh one is never passed over for a stale
  one. It's only passed over for a less trusted one if that's later than the best of them, and the
  places' total is higher than the best and lower than the one that's used.
- An own figure is never used while the later figures in its places' best totals add up to more. Nor
  do the places displace a higher own figure that's later than the area's best, unless they're
  complete and all outrank it. Both of these leave out what's set aside.
- Each figure that differs from its area's best total is in `conflicts`, set aside or not. So is the
  sum of the area's places, if that's higher, or is lower with none of them missing. The largest `gap`
  is first, and `gap`, `is_set_aside` and the areas in `disputed_by` are as described above.
- No area with a fresh figure of its own is in `quiet`.

**Proved of writing:**
- No route alters or removes a report, other than to withdraw it, or files one outside the officer's
  areas or under another agency. Only coordinators rule, or change floods, sources, areas or
  postings, and no ruling is altered or removed.
- An accepted change moves its figure by exactly its number, and filing never makes a figure older.
  A withdrawal takes nothing with it but the changes that build on it.
- A ruling for `figure` is only accepted for the last report of a current figure there. A refused
  report or ruling stores nothing.

**Checked on every call,** which fails if one is false: a figure's reports follow one another and add
up to at least zero, an area's places each come once, and the source that a ruling chose has a figure
there. Every write is checked against the rules in src/state.stet, such as that officers withdraw only
their own agency's reports.

**Only tested:**
- **The proofs don't show that a total is the best one.** The rest of the choice between an area's
  own figures and its places' is only tested, as is the ranking of stale figures and of ties.
- Logging in, managing accounts, shutting out an admin and who may read what are only tested. The
  proofs take the caller's account and role as given.
- Reading requests and the clock, and writing JSON, are only tested. The proofs about filing,
  withdrawing and ruling begin once a request has been read, and "observed" means the stored time.
- It's only tested that a good change, withdrawal or ruling is accepted, that an answer is from one
  moment, and that one area's total equals its situation's. So are the refusals' order and messages,
  the names, `covered_by`, the lists of `rulings`, and the order of `figures`, `missing` and
  `disputed_by`.

The proofs trust the store's tables, indexes and order of ids, and that the data is as the routes left
it, which isn't checked when it's opened. None rules out a panic, or running out of time or memory.
`stet prove --list-claims` prints each claim in full.

The tests compare every field of situations and totals with a plain model, on generated histories.
They also run the server with simultaneous requests, a clock that's set back, crashes and disk faults,
and with reports and a ruling in every village. To run it all:

    stet prove --thorough
    stet test --thorough --scripts
