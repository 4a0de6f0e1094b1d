# Notes

## Rules that must always hold

1. A score is moved to another plot only when a scan that found a stake confirms the slip.
2. What a scorer entered is never changed or removed, and the history names who really entered it.
3. Each plot ends with one accepted value or a reason for each trait, and no entry counts for two
   plots.
4. A scorer is never sent a variety name, an earlier measurement or a rating, even their own.
5. Only a trial's breeder sees its data, and only a walk's present scorer gets its prompt or answers
   for it.
6. The service never causes a slip itself. An answer that's sent twice counts once, and nothing that
   the breeder sends back makes one be refused, lost or counted for another plot.
7. Every walk ends, even in a field with no stakes at all, and however often plots are sent back.
8. While a join code is set, nobody gets an account without it, and it's never in a reply or a log.
9. A plot with an accepted entry isn't rated again unless it's sent back, even after a handover. The
   entry is only replaced by a rating that followed a `find`, and at most once for each sending.
10. With `scan_row_ends`, no rating is still waiting for a scan when the scorer is told to turn.
11. Repeats never confirm a check's waiting ratings once the scorer has found a stake which that
    check was told is missing.
12. Every member but the trial's breeder can be given its walks.

## Other rules

### Scans
- The service asks for a scan even when it suspects nothing: at the first plot, after any jump, at
  the end of each run of plots, and about every 60 plots. The check at a row's end is `routine` too,
  and only comes if a rating is waiting and no other check opens there.
- A plot that has been rated twice in vain has to be found by its stake.
- An answer to another step gets 409 `wrong_step`. At a `find`, another plot's stake gets 409
  `wrong_plot`, which says where that stake is. A scorer is never sent a plot's `stake`.
- A scan, even a second one, waits one plot at the very middle of a row, where it can't show that
  the row is reversed. If the scorer asked for it or the run of plots ends there, the last three
  plots that a reversal would misplace are repeated in its place.
- Asking for a check at a `find` or a `scan` changes nothing. Between a `find` and its rating, it
  brings a `find` for the same plot at a later step, is in the history as `asked`, and lets any
  repeats carry on. On the way to a second scan, it brings that scan at once.

### Missing stakes
- If a check that the service opened finds no stake, and the scorer can count on to the next plot in
  the same row, they rate that plot and scan there. This second scan decides all of the waiting
  ratings, and the history shows one check with both scans.
- If the second stake is missing too, there's no such next plot, or the scorer asked for the check,
  the last three plots are repeated in place of the scan, and no score is moved. If those repeats
  agree, with none that clearly doesn't, only the plots that seem to have slipped are rated again.
  Otherwise all of the waiting plots are.
- A check is told that a plot's stake is missing if either of its scans finds none just after that
  plot was named. If its second scan or a repeat's `find` then gets that stake, the repeats are
  finished and the other waiting plots are rated again. That holds after a handover, and even if
  that second scan confirms a slip. A scan that's refused as `wrong_plot` doesn't count.

### Slips and repeats
- Moving scores mends a slip of one or two plots either way, one row either way, a reversed row, and
  a reversed row next to the right one. Plots are rated again after any other, and after one that
  had put itself right before the scan, if it's noticed.
- Where the ratings can't tell such a slip from a jump of three plots or more, they're set aside. A
  jump of just a row's length that's the very same as a reversed row next to the right one is mended
  as that.
- Repeats that clearly disagree stop a move, even one that the scan confirms. A value disagrees with
  `dead` and `empty`, but not with `damaged` or `unreachable`.
- A rating that follows a `find` is accepted at once, so a repeat takes the place of the original,
  even if it says `unreachable` or `damaged`. Otherwise, of two entries for one plot, the one that
  was accepted first stands. A scorer can't take back a rating.
- A number is wild if it's over seven times as far from the middle one as is typical, among the last
  120 accepted ratings and those that are waiting, or their plots' measurements. It's accepted and
  moved like any other, but the checks learn nothing from it. It's only compared with an earlier
  measurement if that's wild too, though a repeat and its original are always compared.

### The table and the history
- A moved entry's line has `moved_from`, except at the middle of a reversed row, where it's `moved`
  to the very plot that was named.
- The scorer isn't told which plots are empty, and reports one like any other. Its line has
  `"found_planted": true` if its accepted entry has a value or `dead` for any trait.
- The line of a plot that was ever sent back has `second_look`, for the latest time: `awaited`,
  `replaced` or `unreachable`. The table is `in_progress` while a look is awaited.
- The history's `step` numbers every event, so it can be ahead of the step that the scorer sent.
- A `settled` event lists each entry that it decided under its `outcome`. Its `slip` is the one that
  the check acted on, even if every entry that it would have moved was superseded.
- A `sent_back` event has the `plots` that were newly sent back. A replaced entry keeps its cells
  and its `outcome`, and gains `replaced_by`. A look that reached no trait is `superseded`.

### Sending back, handing over and closing
- Each of these gets 204, or 404 for anyone but the breeder. A refused request changes nothing.
- A sending gets 400 for an empty list or an unknown code, then 409 `walk_over` if the walk is
  `closed`, then 409 `not_accepted` for a plot with no accepted entry, and then 409 `too_often`. A
  look that ended `unreachable` counts toward the three, and one that's still awaited doesn't.
- An empty plot can be sent back too. A look is an ordinary `find` and `rate`, and opens no check. A
  look that's been asked for stays ahead of earlier plots that are sent back later.
- A handover gets 400 for a name that isn't a member's or is the breeder's, and then 409 `walk_over`
  if the walk is `closed`. Otherwise, naming the present scorer changes nothing.
- A walk that's handed over keeps its id and its option, and is listed among the new scorer's by
  when it was first assigned, newest first. The old scorer gets 404, even for an answer that they
  repeat under its `Idempotency-Key`. The `handed_over` event has their names in `from` and `to`.
- The new scorer's `find` is at a later step. It's for the plot that the old one had been sent to
  find and hadn't rated, or else the first with no accepted entry. A `complete` walk stays so.
- The ratings that a handover sets aside count as rated in vain, even if the walk is handed straight
  back. They're in a `settled` event just before `handed_over`.
- Closing a walk leaves its waiting ratings `unconfirmed`, and its second looks `awaited`, for good.
  Closing a `complete` walk changes nothing, so its plots can still be sent back.

### Members and limits
- Without exactly the right join code, joining gets 403 `wrong_join_code`, whether or not the name
  is taken. Logging in needs no code, even for an older account. An empty `JOIN_CODE` is too short.
- Members are trusted. Any of them may assign or hand a walk to any other, who isn't asked first.
- Accounts can't be changed or deleted. A breeder has at most 1,000 trials, and a trial 100 walks.
- Trials may take a quarter of the memory limit, and no breeder may hold more of that than is left
  free, or they get 409 `no_room`. For each GB, a lone breeder has room for about 12 of the largest
  trials, or 850 with 500 plots and two measurements each. Walks and their histories have no quota.
- A walk that was stored before there was such an option has `"scan_row_ends": false`.
