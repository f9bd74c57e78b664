# Notes

## Open questions
None.

## Rules that must always hold
1. No family is counted twice. Every report is about the whole of its area, so a district's or a
   division's figure is never added to one for a place inside it, and two agencies' figures for one
   area are never added.
2. A source's figure rests on its full count that was observed last, whenever that arrived, which
   replaces the earlier ones and their changes. A change is only applied to the report that it names,
   and moves the figure by exactly its number. No accepted report makes a figure older.
3. Every total lists reports that add up to it exactly. They're that flood's, and none is withdrawn.
4. No loaded place drops out of a total unseen: it's either counted or shown as missing. A silent
   area is shown as stale or unknown, and never as zero or as up to date.
5. An area uses the best of its own figures that aren't set aside, even if those are all stale. If
   that gives way, it uses the best of the others that were observed strictly later, are higher than
   its places' total and don't give way themselves. Only then is a fresh one passed over for a less
   trusted one. If none is left, it uses its places' whole best total, set-aside figures included.
   An own figure gives way in just two cases, and figures that are set aside inside it, by a ruling
   on its area or on a smaller one, count toward neither:
   - The figures in the places' total all outrank it, and cover the whole area. Only this can lower
     it.
   - The figures inside that outrank it, or were observed strictly later, add up to more, and so does
     the places' total. That sum looks beneath a division's figure that doesn't count toward it.
6. A current claim that disagrees with the chosen figure is never hidden, even by a ruling. Nor does
   a total for several areas hide that a larger area, around one that was added, rejects its places'
   total.
7. A ruling never sets aside a figure whose last report was received after it, whatever the clock or
   `observed_at` says.
8. Officers report only for their own areas, and only in their own agency's name. Only coordinators
   rule.
9. A report or a ruling that was accepted is never lost or altered, and a withdrawn report stays on
   record. One that's refused stores nothing, not even its `Idempotency-Key`.
10. A total for several areas, with its `places` and `disputed_by`, is from the data at one moment,
    and the order of the list never changes it. For one area, it's the `total` of that area's
    situation, apart from `basis`.
11. Whoever starts the server can always shut out an earlier admin, who can't shut the new one out.

## Other rules

### Figures
- A figure is stale once its last report was observed more than the flood's `stale_after_hours` ago.
  It still counts, since silence doesn't mean that the families went home.
- A fresh figure outranks a stale one from any source. Fresh figures go by priority and then by time
  of observation, and stale ones by time and then by priority. If both tie, the report that was
  received last wins.
- A new priority or `stale_after_hours` applies at once to the reports that are already filed.

### Reports
- A full count is `overtaken` if it was observed no earlier than its source's current one, but
  strictly before that figure's last change. One that's older than the current count is recorded
  without effect.
- A change's refusals come in the order `bad_since`, `withdrawn`, `replaced`, `not_latest`,
  `too_many_changes`, `out_of_range`. Of simultaneous changes on one report, exactly one is accepted.
- Older data can have several changes since one report. Of the changes on a count, the one observed
  last is used, along with the reports that it builds on. The others aren't added, and aren't
  conflicts.
- A report that's dated up to five minutes ahead takes the time of its receipt, like one with no
  time. If the server's clock has been set back, either can take the time of its source's current
  figure, so that it still replaces it or builds on it.
- Withdrawing a report also withdraws the changes that build on it.
- An accepted report's or ruling's retry gets its first reply, and a refused one's is judged again.

### Situations
- Any difference between figures is a conflict, even with a stale one. A sum that leaves places out
  only conflicts if it's higher than the chosen figure.
- Conflicts whose gaps tie, and `rulings`, have each area before its places, in order of their codes.
  Codes are always ordered part by part, so `lk.a.x` comes before `lk.a-b`.
- An area is quiet when all of its own figures are stale. One with none, such as the nation, is
  judged by the newest current figure of any source anywhere inside it, which gives its
  `last_heard`. It's unknown if there's no such figure. The places inside an unknown area aren't
  listed.
- A situation only looks inside the area that's asked for. So a division that's covered by its
  district's figure is unknown in its own situation, with no `covered_by`.

### Rulings
- A ruling decides its own area's best total and conflict, and larger areas build on that total, but
  may still prefer their own figure. It has no say in the situations of the places inside, in what's
  stale or quiet (apart from `covered_by`), in `is_current`, or in what officers can file.
- A figure that a later change has brought back is set aside again if that change is withdrawn.
- A ruling's refusals come in the order 403, 400 for a malformed body, 404, `bad_report`, and then
  `not_latest` or `nothing_to_rule`. Figures that are stale or set aside are still enough for
  `places`, and the figures needn't disagree.

### Totals for several areas
- A listed area that's inside another changes nothing in `total`, not even `missing`.
- A larger area that isn't listed plays no part in `total` or `places`, even if all of its places
  are listed. Its figure isn't used, and it never stands in for them in `missing`.
- The limit of 50 counts entries, including repeats. An entry that isn't a well-formed code, such as
  `LK.R` or one with a space, is an unknown area. Refusals come in the order 403, 400, 404.

### Accounts
- An officer's area includes the places inside it. They can read every agency's reports there.
- Nobody reports for the nation as a whole. A coordinator can only report if they have a posting.
- Accounts are disabled, never removed. There's no password reset, so someone who forgets theirs
  gets a new account.
- Only an admin can disable or enable a coordinator, and only a later admin can do that to an admin.
  Admins that an older version made rank equally, so it takes a new one to disable any of them.
