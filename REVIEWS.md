# Reviews

## 2027-01-08, of 150579e
**No bug was found.** This is what was tried, on the built server:
- **The rules.** 600 random floods, with 30,000 reports, withdrawals, rulings and changes of setting,
  were compared with a separate model, including ties and codes that begin with one another. The
  refusals, totals, conflicts, quiet areas, rulings and totals for several areas all agreed.
- **Odd input.** Times, numbers, account names (Sinhala and Tamil too), `areas` lists and cursors.
  README.md's examples run as written.
- **Callers.** Strangers, officers outside their areas, coordinators against one another, 32 changes
  or retries at once, a retry after a restart, and paging while reports arrive.
- **Storage.** A kill during writes lost no accepted report. A linked data folder works, and a second
  server or a damaged file is refused. A file that's cut short after a crash opens without its last
  reports, and the log says that it was cut.
- **Size.** 14,022 villages with an account each, chains of 1,000 changes, the limit of 100,000
  reports, 32 national reads at once, and 2.45 million reports in one flood.

The server's clock wasn't changed. The project's tests simulate that.

### For the owner to decide
Each of these follows from README.md or NOTES.md, so none is a bug, but each could hurt a user. All
were seen. dmc, gn and red have priorities 1, 2 and 3, `lk.r` has just the divisions `lk.r.e` and
`lk.r.k`, and figures go stale after 24 hours. Times are hours ago, and a report is for `lk.r` unless
another area is named.

1. **Should a basin's total warn that a larger area disagrees?** dmc counts 5,000 at 1 h, and gn
   counts 10 and 20 for the divisions at 20 h. `areas=lk.r` gives 5,000, but `areas=lk.r.e,lk.r.k`,
   the same ground, gives 30, fresh, with nothing missing. Likewise, a division's 90,000 that a ruling
   on its district set aside is given in full for `areas=lk.r.e`, with no sign of the ruling.
2. **Should a delayed count still be able to wipe out a newer change?** gn counts 100 and files +400,
   with no times. The 100 is sent again, with no `Idempotency-Key`: the total falls from 500 to 100,
   with no conflict. A fast phone does the same with times: after a +400 dated four minutes ahead, a
   count of 110 dated two minutes ahead isn't `overtaken`, and the total is 110.
3. **Should a figure that was ruled out come back on someone else's report?** dmc counts 1,000 at
   5 h, red counts 90,000 for `lk.r.e` at 4 h, and a ruling chooses the 1,000. gn counts 1,001 for
   `lk.r.k` at 1 h: the total is 91,001, while the ruling still stands.
4. **Should a ruling vouch for numbers that nobody checked?** dmc counts 100, red counts 900, and a
   ruling chooses the 900. red then counts 90,000: that's the total, with a `gap` of 0, so its
   conflict sorts last. The `gap` is also 0 for a count of 7,000 that dmc files just before the ruling.
5. **Should a change of 0 undo a ruling?** After that ruling for 900, dmc files +0: the total is 100
   again, while the ruling still stands.
6. **Should withdrawing a count bring back one that never took effect?** gn files 100 at 20 h, +400
   at 2 h, 480 at 1 h, and then 110 at 19 h. Withdrawing the 480 gives 110, fresh, with no conflict.
7. **Should a very old figure come back?** gn counts 5,000 for `lk.r.k` at 700 h, and dmc counts 100
   at 5 h, which is the total. gn counts 101 for `lk.r.e` at 1 h: it's 5,101, flagged as stale.
8. **Is there to be a way to retire an area that was entered by mistake?** README.md's cure is to
   report zero for it. A day later, that zero makes the nation's total `stale`. If it's the only
   village loaded in its division, the zero also replaces the same agency's earlier 500 for the
   division, which is left as a conflict.
9. **Should overlapping areas be refused?** This is NOTES.md's open question. With the counts of 1,
   `areas=lk.r,lk.r.e` gives 5,000, with `places` of 5,000 and 10, and nothing marks the one left out.
10. **Is a smaller reply needed in a long flood?** With 175 reports in every village's figure, the
    nation's situation was 468 MB and took 5 s. Listing the nation, its districts and 24 divisions got
    507 `over_memory`. README.md gives the limit on CPU time, but not this one of 1 GiB a request.

## 2027-01-08, a second review, of 702c4ab
**No bug was found.** This one looked where the first didn't, on the built server unless it says
otherwise:
- **Upgrades.** Data from 89c58cf, with reports that would now be refused, was opened by 89380c9 and
  then by this build, with more reports each time. Every report, session and retry key that was
  checked was kept. Going back to a build without rulings is refused, and loses nothing.
- **Storage.** Writes that fail for lack of room, and a data folder or its files replaced or deleted
  while in use. Nothing that couldn't be saved got 201, and 1,500 retries filed each report once.
- **Memory.** 208,000 reports under a limit of 512 MB, with national reads during writes, and 256 MB
  filled until writes were refused. The totals were the same after a kill.
- **Accounts and retries.** Logging out, a new password, disabling and enabling, a second admin, and
  a key sent again after a new login, password or withdrawal, by another officer or in another flood.
- **Races.** Removing an area while it gets a report, a place or an officer, and ruling on a report
  while it's changed or withdrawn, 600 times in all.
- **Input.** Misspelt and repeated fields, odd text in reasons, 300 agencies in one area, and listing
  and withdrawing a chain of 1,000 changes.
- **Time.** Figures going stale while the server runs and, in a simulation only, a clock that's ten
  days fast and is then put right.

### More for the owner to decide
As before, each was seen and follows from README.md or NOTES.md, and the set-up is the same. `lk.r.e`
has the villages `lk.r.e.v1` and `lk.r.e.v2`.

11. **Should one village beat a newer, more trusted figure for its whole district?** dmc counts 100
    at 5 h, gn counts 5,000 at 0.5 h, and red counts 101 for `lk.r.e.v1` at 1 h. The total is 101,
    with the rest of the district missing. The 5,000 is only a conflict, and would have been the
    total if dmc had never reported.
12. **Should a small change make an old count outweigh today's?** dmc counts 100 at 200 h, and gn
    counts 900 and 700 for the divisions at 2 h: 1,600. dmc files +1 at 1 h: 101, fresh. Likewise,
    dmc's 100 at 23 h stands against gn's 1,600 for the district itself at 1 h. Both show a conflict.
13. **Should a district's total be less than a figure that a coordinator checked inside it?** dmc
    counts 10 for `lk.r.e` at 5 h and 100 for `lk.r` at 3 h. A ruling on `lk.r.e` chooses red's 5,000
    from 4 h. The district still says 100, with a conflict, so it needs a ruling too.
14. **Should an officer be told more plainly that a count had no effect?** gn counts 100 with no
    time, and corrects it to 900 straight away, with the time given to the minute. That's a little
    earlier, so the total stays 100, with no conflict. The reply is 201, and its only sign is
    `is_current`. A phone that's slow would do the same.
15. **Should README.md's cure for a fast clock pass the wrong time on?** dmc counts 100 while the
    clock is ten days fast. Once it's right, dmc sends 120 with no time, as README.md advises, and the
    100 is withdrawn. The 120 has taken the wrong time. After five silent days it's still the total,
    and fresh, against new counts of 900 and 700 for the divisions, and dmc's own 2,000 with a true
    time has no effect. Withdrawing has to come first, which README.md doesn't say.
16. **How is a stolen admin account to be shut out?** Nobody can disable it. A second admin, made by
    restarting with a new `ADMIN_NAME`, gets 403 `outranked`, and the first one's sessions go on. Any
    coordinator can also make another, which still works once its maker is disabled, and
    `GET /accounts` doesn't say who made it.
17. **Should setting up change a flood's figures with no report?** Areas and priorities are shared by
    all floods, including those that are over. Loading one more village took a total from 35 to 505,
    and a new priority took one from 100 to 900. Renaming a flood without giving `stale_after_hours`
    put that back from 6 to 24.
18. **Should README.md say how much memory retry keys need?** With `STET_MEMORY=256M` and a key on
    each report, the nation's situation failed from about 112,000 reports in a day (507, and then
    503), and reports began to get 507 at about 177,000. Districts could still be read, and
    `/healthz` said `ok`.

## What the owner decided
A later ticket mended 1, 11, the 90,000 in 4, the admin in 16 and the renaming in 17. It settled 9 as
built, and the rest stays as it is.
