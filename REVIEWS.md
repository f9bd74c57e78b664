# Reviews

## 2027-01-08, of 150579e
**No bug was found.** This is what was tried, on the built server:
- **The rules.** 600 random floods, with 30,000 reports, withdrawals, rulings and changes of setting,
  were compared with a separate model, including ties and codes that begin with one another. The
  refusals, totals, conflicts, quiet areas, rulings and totals for several areas all agreed.
- **Odd input.** Times, numbers, account names (Sinhala and Tamil too), `areas` lists and cursors.
  README.md's examples run as written.
- **Callers.** Strangers, officers outside their areas, coordinators against one another, 32 changes
  or retries at once, a retry after a restart, and paging while reports arrive.
- **Storage.** A kill during writes lost no accepted report. A linked data folder works, and a second
  server or a damaged file is refused. A file that's cut short after a crash opens without its last
  reports, and the log says that it was cut.
- **Size.** 14,022 villages with an account each, chains of 1,000 changes, the limit of 100,000
  reports, 32 national reads at once, and 2.45 million reports in one flood.

The server's clock wasn't changed. The project's tests simulate that.

### For the owner to decide
Each of these follows from README.md or NOTES.md, so none is a bug, but each could hurt a user. All
were seen. dmc, gn and red have priorities 1, 2 and 3, `lk.r` has just the divisions `lk.r.e` and
`lk.r.k`, and figures go stale after 24 hours. Times are hours ago, and a report is for `lk.r` unless
another area is named.

1. **Should a basin's total warn that a larger area disagrees?** dmc counts 5,000 at 1 h, and gn
   counts 10 and 20 for the divisions at 20 h. `areas=lk.r` gives 5,000, but `areas=lk.r.e,lk.r.k`,
   the same ground, gives 30, fresh, with nothing missing. Likewise, a division's 90,000 that a ruling
   on its district set aside is given in full for `areas=lk.r.e`, with no sign of the ruling.
2. **Should a delayed count still be able to wipe out a newer change?** gn counts 100 and files +400,
   with no times. The 100 is sent again, with no `Idempotency-Key`: the total falls from 500 to 100,
   with no conflict. A fast phone does the same with times: after a +400 dated four minutes ahead, a
   count of 110 dated two minutes ahead isn't `overtaken`, and the total is 110.
3. **Should a figure that was ruled out come back on someone else's report?** dmc counts 1,000 at
   5 h, red counts 90,000 for `lk.r.e` at 4 h, and a ruling chooses the 1,000. gn counts 1,001 for
   `lk.r.k` at 1 h: the total is 91,001, while the ruling still stands.
4. **Should a ruling vouch for numbers that nobody checked?** dmc counts 100, red counts 900, and a
   ruling chooses the 900. red then counts 90,000: that's the total, with a `gap` of 0, so its
   conflict sorts last. The `gap` is also 0 for a count of 7,000 that dmc files just before the ruling.
5. **Should a change of 0 undo a ruling?** After that ruling for 900, dmc files +0: the total is 100
   again, while the ruling still stands.
6. **Should withdrawing a count bring back one that never took effect?** gn files 100 at 20 h, +400
   at 2 h, 480 at 1 h, and then 110 at 19 h. Withdrawing the 480 gives 110, fresh, with no conflict.
7. **Should a very old figure come back?** gn counts 5,000 for `lk.r.k` at 700 h, and dmc counts 100
   at 5 h, which is the total. gn counts 101 for `lk.r.e` at 1 h: it's 5,101, flagged as stale.
8. **Is there to be a way to retire an area that was entered by mistake?** README.md's cure is to
   report zero for it. A day later, that zero makes the nation's total `stale`. If it's the only
   village loaded in its division, the zero also replaces the same agency's earlier 500 for the
   division, which is left as a conflict.
9. **Should overlapping areas be refused?** This is NOTES.md's open question. With the counts of 1,
   `areas=lk.r,lk.r.e` gives 5,000, with `places` of 5,000 and 10, and nothing marks the one left out.
10. **Is a smaller reply needed in a long flood?** With 175 reports in every village's figure, the
    nation's situation was 468 MB and took 5 s. Listing the nation, its districts and 24 divisions got
    507 `over_memory`. README.md gives the limit on CPU time, but not this one of 1 GiB a request.
