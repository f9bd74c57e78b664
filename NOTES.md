# Notes

## Open questions
None.

## Rules that must always hold
1. No family is counted twice. A district's or a division's figure is never added to a figure for a
   place inside it, and two agencies' figures for one area are never added.
2. A new full count that's accepted replaces the previous one, and a change is only applied to the
   report it names.
3. Every total lists reports that add up to it exactly. They're that flood's, and none is withdrawn.
4. A silent area is shown as stale or unknown, and never as zero or as up to date.
5. A current claim that disagrees with the chosen figure is never hidden.
6. Officers report only for their own areas, and only in their own agency's name.
7. A report that was accepted is never lost or altered.
8. No loaded place drops out of a total unseen. It's either counted or shown as missing.
9. An area's own figure never stands while the later figures in its places' best totals add up to
   more, leaving out those that a ruling on it or inside it sets aside.
10. An accepted change moves its source's figure by exactly its number, and no accepted report makes
    that figure older. A refused report stores nothing.
11. A ruling never sets aside a figure whose last report came after it, or hides a claim that
    disagrees.
12. Only coordinators rule. A ruling is never lost or altered, and alters no report. A refused one
    stores nothing.
13. Asking for the total of one area gives the `total` of its situation, apart from `basis`.
14. The order in which areas are listed never changes the answer.
15. A total for several areas, with its `places` and `disputed_by`, is from the data at one moment.
16. An area's total never comes from its places while it has an own figure that isn't set aside, is
    higher than their total, doesn't give way to it, and was observed later than its best own figure.
17. Whoever starts the server can always shut out an earlier admin, who can't shut the new one out.
18. A total for several areas never hides that a larger area, around one that was added, rejects its
    places' total.

## Other rules
- An area's own figure gives way to its places' whole best total in two cases. One is when figures
  that all outrank it cover the whole area, and only that can lower it. The other is when the
  figures inside that outrank it, or were observed strictly later, add up to more, and so does the
  places' best total. That sum looks beneath a division's figure that's neither.
- An area uses the best of its own figures that aren't set aside. If that gives way, it uses the best
  of the others that were observed strictly later, are higher than the places' total and don't give
  way themselves, or else the places' total. Only then is a fresh figure that isn't set aside passed
  over for a less trusted one of the same area.
- A figure is stale once its last report was observed more than the flood's `stale_after_hours` ago.
  Changing that, or a source's priority, applies at once to the reports that are already filed.
- A stale figure still counts, and is flagged, since silence doesn't mean that the families went
  home.
- A fresh figure outranks a stale one from any source. Priority decides among fresh figures, and the
  time of observation among stale ones.
- Two agencies in one area count the same families, so every report is about the whole of its area.
- If priority and time both tie, the report that was received last wins.
- A source's figure rests on its stored full count that was observed last, whenever that arrived.
  Changes on an older count stop applying, and new ones get 409 `replaced`.
- A full count gets 409 `overtaken` if it was observed no earlier than its source's current one, but
  strictly before that figure's last change. One that's older than the current count is recorded
  without effect, and one with no `observed_at` is never overtaken. Older data can have a count that
  would now be overtaken, and it still replaces those changes.
- A change names the last report of its source's current figure, which was observed no later. Its
  refusals come in the order `bad_since`, `withdrawn`, `replaced`, `not_latest`, `too_many_changes`,
  `out_of_range`. Of simultaneous changes on one report, exactly one is accepted.
- Older data can have several changes since one report. Of the changes on a count, the one observed
  last is used, along with the reports that it builds on. The others aren't added, and aren't
  conflicts.
- A figure is between 0 and 10,000,000 families. A change that would leave that range is refused.
- `observed_at` is the time of receipt if it's left out, or is up to five minutes ahead. A later time
  is refused, and so is one before 1970. If the server's clock has been set back, such a report can
  take the time of its source's current figure, so that it still replaces it or builds on it.
- A report that was dated by a fast server clock stays until it's withdrawn or replaced.
- An officer's area includes the places inside it. They can read every agency's reports there.
- Nobody reports for the nation as a whole. A coordinator can only report if they have a posting.
- Withdrawing a report also withdraws the changes that build on it, and the source's figure goes
  back to what's left, even if that's a delayed count that would have been overtaken. Withdrawn
  reports stay on record.
- A retry of a refused report or ruling is judged again, since a refusal stores nothing, not even its
  `Idempotency-Key`. An accepted one's retry gets its first reply.
- An area that has a report can't be removed, even if that's withdrawn.
- Any difference between figures is a conflict, even with a stale one. A sum that leaves places out
  only conflicts if it's higher than the chosen figure.
- An area is quiet when all of its own figures are stale. One with none, such as the nation, is
  judged by the newest current figure of any source anywhere inside it, which gives its
  `last_heard`. It's unknown if there's no such figure. The places inside an unknown area aren't
  listed.
- A situation only looks inside the area that's asked for. So a division that's covered by its
  district's figure is unknown in its own situation, with no `covered_by`.
- Accounts are disabled, never removed. There's no password reset, so someone who forgets theirs
  gets a new account.
- Only an admin can disable or enable a coordinator, and only a later admin can do that to an admin.
  Admins that an older version made rank equally, so it takes a new one to disable any of them.
- One full count takes at most 1,000 changes, and an officer files at most 100,000 reports in a flood.

### Totals for several areas
- An overlapping list gets 200, and only its outermost areas are added. One that's inside another
  changes nothing in `total`, not even `missing`.
- A larger area that isn't listed plays no part in `total` or `places`, even if all of its places
  are listed. Its figure isn't used, and it never stands in for them in `missing`.
- Codes are ordered part by part, as in a situation, so `lk.a.x` comes before `lk.a-b`.
- The limit of 50 counts entries, including repeats. An entry that isn't a well-formed code, such as
  `LK.R` or one with a space, is an unknown area. Refusals come in the order 403, 400, 404.

### Rulings
- Only an area's newest ruling in a flood can stand. It stands unless it's `rules`, or its `report`
  is withdrawn. An earlier one never comes back.
- `figure` sets aside the other sources' figures for the area, and every figure inside it, even the
  chosen source's. `places` sets aside the area's own figures, whenever there's a figure inside.
- Either sets aside only figures whose last report was received before it, whatever the clock or
  `observed_at` says. So any later change makes its whole figure count again, until it's withdrawn.
  It makes no difference whether the coordinator saw the report.
- An area never chooses an own figure that its ruling sets aside, even if the rest are stale.
- A figure that's set aside inside a ruled area can't overrule that area's own figure, or a larger
  area's. The sum that raises one leaves it out and looks beneath it, and a places' best total that
  has it can't lower one. When an own figure does give way, that whole total is used, set-aside
  figures included.
- Larger areas build on a ruled area's best total, and may still prefer their own figure. A ruling
  doesn't change the situations of the places inside its area, what's stale or quiet (apart from
  `covered_by`), `is_current`, or what officers can file.
- A rejected claim `is_set_aside` if the ruling on that conflict's own area sets aside all of its
  figures. A conflict's `gap` is the largest difference, up or down, between the chosen figure and a
  rejected claim that isn't set aside, or else 0.
- While a `figure` ruling stands and its source's own figure is the area's total, the `gap` is at
  least that figure's distance from what it was as of the ruling's `report`. Such a move changes no
  total and no `is_set_aside`, and isn't a conflict by itself.
- Conflicts come largest `gap` first. Ties, and a situation's `rulings`, have each area before its
  places, in order of their codes.
- A ruling's refusals come in the order 403, 400 for a malformed body, 404, `bad_report`, and then
  `not_latest` or `nothing_to_rule`. Figures that are stale or set aside are still enough for
  `places`, and the figures needn't disagree.
