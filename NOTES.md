# Notes

## Open questions
SPEC.md leaves these open. Each says what the program does until the owner decides otherwise.

- **Does a stale figure still count?** Yes, until something better comes, since silence doesn't mean
  that the families went home. The total says how many of its families rest on stale figures.
- **Which comes first, priority or freshness?** A fresh figure beats a stale one from any source.
  Priority decides among fresh figures, and the time of observation among stale ones.
- **Do two agencies in one area count the same families?** They're taken to, so one figure is chosen
  and they're never added. Every report has to be about the whole of its area.
- **What about a report that the server dated while its clock was fast?** It stays fresh for that
  much longer, as do those that take its time. Until then, a count with a true `observed_at` doesn't
  replace it, so withdraw it. It could be shown as stale, but so would all be if the clock were slow.
- **Will one account report for the whole country?** Twice a day in every village, it would reach
  its 100,000 reports on the fourth day, and be refused for the rest of that flood. It needs another
  account, or a higher limit.
- **Should an area that was entered by mistake be removable once it has a report?** It isn't, even
  if that's withdrawn. It's then `missing` in every flood, unless someone reports zero for it.

## Rules that must always hold
1. No family is counted twice. A district's or a division's figure is never added to a figure for a
   place inside it, and two agencies' figures for one area are never added.
2. A new full count that's accepted replaces the previous one, and a change is only applied to the
   report it names.
3. Every total lists reports that add up to it exactly. They're that flood's, and none is withdrawn.
4. A silent area is shown as stale or unknown, and never as zero or as up to date.
5. A current claim that disagrees with the chosen figure is never hidden.
6. Officers report only for their own areas, and only in their own agency's name.
7. A report that was accepted is never lost or altered.
8. No loaded place drops out of a total unseen. It's either counted or shown as missing.
9. An area's own figure never stands while the later figures in its places' best totals add up to
   more.
10. An accepted change moves its source's figure by exactly its number, and no accepted report makes
    that figure older. A refused report stores nothing.

## Other rules
- An area's own figure gives way to its places' whole best total in two cases. One is when figures
  that all outrank it cover the whole area, and only that can lower it. The other is when the figures
  inside that outrank it, or were observed strictly later, add up to more. That sum looks beneath a
  division's figure that's neither. Only the best of the area's own figures is compared in this way.
- A figure is stale once its last report was observed more than the flood's `stale_after_hours` ago.
  Changing that, or a source's priority, applies at once to the reports that are already filed.
- If priority and time both tie, the report that was received last wins.
- A source's figure rests on its stored full count that was observed last, whenever that arrived.
  Changes on an older count stop applying, and new ones get 409 `replaced`.
- A full count gets 409 `overtaken` if it was observed no earlier than its source's current one, but
  strictly before that figure's last change. One that's older than the current count is recorded
  without effect, and one with no `observed_at` is never overtaken. Older data can have a count that
  would now be overtaken, and it still replaces those changes.
- A change names the last report of its source's current figure, which was observed no later. Its
  refusals come in the order `bad_since`, `withdrawn`, `replaced`, `not_latest`, `too_many_changes`,
  `out_of_range`. Of simultaneous changes on one report, exactly one is accepted.
- Older data can have several changes since one report. Of the changes on a count, the one observed
  last is used, along with the reports that it builds on. The others aren't added, and aren't conflicts.
- A figure is between 0 and 10,000,000 families. A change that would leave that range is refused.
- `observed_at` is the time of receipt if it's left out, or is up to five minutes ahead. A later time
  is refused, and so is one before 1970. If the server's clock has been set back, such a report can
  take the time of its source's current figure, so that it still replaces it or builds on it.
- An officer's area includes the places inside it. They can read every agency's reports there.
- Nobody reports for the nation as a whole. A coordinator can only report if they have a posting.
- Withdrawing a report also withdraws the changes that build on it, and the source's figure goes back
  to what's left. Withdrawn reports stay on record, and still keep their area from being removed.
- Any difference between figures is a conflict, even with a stale one. A sum that leaves places out
  only conflicts if it's higher than the chosen figure.
- An area is quiet when all of its own figures are stale. One with none, such as the nation, is
  judged by the newest current figure of any source anywhere inside it, which gives its `last_heard`.
  It's unknown if there's no such figure. The places inside an unknown area aren't listed.
- A situation only looks inside the area that's asked for. So a division that's covered by its
  district's figure is unknown in its own situation, with no `covered_by`.
- Accounts are disabled, never removed. Only the account made from `ADMIN_NAME` can disable a
  coordinator. There's no password reset, so someone who forgets theirs gets a new account.
- One full count takes at most 1,000 changes, and an officer files at most 100,000 reports in a flood.
