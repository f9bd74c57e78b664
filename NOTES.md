# Notes

## Open questions
SPEC.md leaves these open. Each says what the program does until the owner decides otherwise.

- **When a district and the places inside it disagree, which is right?** The district's own figure
  stands, unless figures inside that outrank it either cover the whole district or already add up to
  more. So a fresh district figure from a more trusted source stands even if the villages report
  more families. That can undercount, and it's always shown as a conflict. Divisions work alike.
- **Does a stale figure still count?** Yes, until something better comes, since silence doesn't mean
  that the families went home. The total says how many of its families rest on stale figures.
- **Which comes first, priority or freshness?** A fresh figure beats a stale one from any source.
  Priority decides among fresh figures, and the time of observation among stale ones.
- **Do two agencies in one area count the same families?** They're taken to, so one figure is chosen
  and they're never added. Every report has to be about the whole of its area.

## Rules that must always hold
1. No family is counted twice. A district's or a division's figure is never added to a figure for a
   place inside it, and two agencies' figures for one area are never added.
2. A new full count replaces the previous one, and a change is only applied to the report it names.
3. Every total lists reports that add up to it exactly.
4. A silent area is shown as stale or unknown, and never as zero or as up to date.
5. A current claim that disagrees with the chosen figure is never hidden.
6. Officers report only for their own areas, and only in their own agency's name.
7. A report that was accepted is never lost or altered.
