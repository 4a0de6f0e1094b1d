# Notes

## Rules that must always hold

1. A score is moved to another plot only when a scan that found a stake confirms the slip.
2. What a scorer entered is never changed or removed.
3. Each plot ends with one accepted value or a reason for each trait, and no entry counts for two
   plots.
4. A scorer is never sent a variety name, an earlier measurement or a rating, even their own.
5. Only a trial's breeder sees its data, and only a walk's present scorer gets its prompt or answers
   for it.
6. An answer that's sent twice counts once, so the service never causes a slip itself.
7. Every walk ends, even in a field with no stakes at all, and however often plots are sent back.
8. While a join code is set, nobody gets an account without it, and it's never in a reply or a log.
9. A plot's accepted entry is only ever replaced after its breeder sent it back, by a rating that
   followed a `find` for that plot, and at most once for each sending.
10. Nothing that the breeder sends back makes a scorer's answer be refused, lost or counted for
    another plot.
11. With `scan_row_ends`, no rating is still waiting for a scan when the scorer is told to turn.
12. A handover changes no plot's accepted entry, and such a plot isn't rated again unless it's sent
    back.
13. The history always names the person who really made an entry.
14. Repeats never confirm a check's waiting ratings once the scorer has found a stake which that
    check was told is missing.
15. Every member but the trial's breeder can be given its walks.

## Other rules

- The service asks for a scan even when it suspects nothing: at the first plot, after any jump, at
  the end of each run of plots, and about every 60 plots. With `scan_row_ends`, it also opens a
  `routine` check at each row's end where a rating is waiting, unless another check is opened there.
  Without that, a slip that ends with its row is often missed.
- A plot's barcode is its `stake`, which scorers are never sent. That's optional, and without one
  the barcode is the code, which a scorer could type in from anywhere.
- A plot that the scorer was sent to find, and whose stake is missing, is taken on their word. Its
  `basis` in the table says so.
- If a check that the service opened finds no stake, and the walk can go on by counting to the next
  plot in the same row, the ratings go on waiting. The scorer rates that plot and scans there, and
  this second scan decides them all. The history shows one check with both scans.
- If the second stake is missing too, there's no such next plot, or the scorer asked for the check,
  the last three plots are repeated in place of the scan, and no score is moved. Unless those
  repeats agree, with none that clearly doesn't, all of the waiting plots are rated again. If they
  do, only the plots that seem to have slipped are.
- A check is told that a plot's stake is missing if its first or second scan finds none just after
  that plot was named. If its second scan or a repeat's `find` then gets that stake, the repeats
  count as disagreeing, even after a handover, and even if that second scan confirms a slip. A scan
  that's refused as `wrong_plot` doesn't count.
- The slips that can be mended by moving scores are one or two plots either way, one row either way,
  a reversed row, and a reversed row next to the right one. After any other, the plots are rated
  again.
- A jump of three plots or more, ahead or back, can end at the same stake as one of those. Where the
  ratings can't tell which it was, they're set aside. A jump of just a row's length, where it's the
  very same as a reversed row next to the right one, is mended as that.
- A slip that had put itself right before the scan isn't moved. If it's noticed, its plots are rated
  again.
- The middle plot of a reversed row is its own mirror image, so its entry can be `moved` to the plot
  that was named. Its line in the table then has no `moved_from`.
- Repeats that clearly disagree stop a move, even one that the scan confirms. A value disagrees with
  `dead` and `empty`, but not with `damaged` or `unreachable`.
- A wild number is accepted as entered, and can be moved like any other. It's only compared with an
  earlier measurement if that's wild too. A repeat and its original are always compared.
- A rating that follows a `find` is accepted at once, so a repeat takes the place of the original,
  even if it says `unreachable` or `damaged`. Otherwise, of two entries for one plot, the one that
  was accepted first stands, until the breeder sends the plot back.
- A check that's asked for between a `find` and its rating brings a `find` for the same plot, at a
  later step, and is in the history as `asked`. That goes for a plot whose stake was missing, and
  for a repeat, whose check then carries on. At a `find` or a `scan`, asking changes nothing.
- A plot that has been rated twice in vain has to be found by its stake.
- A scorer who asks for a check on the way to a second scan is asked for that scan at once, at the
  plot that they rated last.
- A scan, even a second one, waits one plot if the scorer is in the very middle of a row, where it
  can't show that the row is reversed. If it can't wait, because the scorer asked for it or the run
  of plots ends there, the last three plots that a reversal would misplace are repeated in its
  place, as for a missing stake.
- The scorer isn't told which plots are empty, and reports one like any other.
- A plot that the breeder calls empty has `empty` cells, whatever was entered. If its accepted
  entry, moved or not, has a value or `dead` for any trait, its line has `"found_planted": true`.
  Other lines don't have that field, and the scorer is told nothing.
- A plot with an accepted entry can be sent back, even an empty one, unless the walk is `closed` or
  the plot has had three second looks. One that ended `unreachable` counts, and one that's still
  awaited doesn't. A refused request sends back none of its plots.
- Second looks come when the walk would otherwise be over, each as an ordinary `find` and `rate`.
  Next is the awaiting plot that's first on the route, but a prompt that's been given stands.
- Sending back leaves the scorer's prompt and step as they are, unless the prompt is `done`. So in
  the history, where `step` numbers every event, it can be ahead of the step that the scorer sent.
- A second look's rating replaces the plot's entry at once and whole, and opens no check. If it says
  `unreachable` for every trait, it's `superseded` and the old entry stands.
- After a handover the prompt is a `find` at a later step, or still `done`. If the old scorer had
  been sent to find a plot and hadn't rated it, it's that plot. Otherwise it's the first with no
  accepted entry.
- A handover sets aside the ratings that are waiting for a scan, even if the walk is handed straight
  back, and they count as rated in vain. The history has a `settled` event for that, just before
  `handed_over`. But a check that has got as far as its repeats carries on with the new scorer.
- Handing a `closed` walk to its present scorer gets 409 `walk_over`, like any other name.
- A walk that's handed over is listed among the new scorer's by when it was first assigned.
- An old scorer gets 404 even for an answer that they repeat under its `Idempotency-Key`.
- Closing a walk leaves the ratings since the last scan `unconfirmed`, and second looks `awaited`,
  for good. Closing a `complete` walk changes nothing, so its plots can still be sent back.
- A scorer can't take back a rating, and a breeder can't score their own trial.
- With `JOIN_CODE` set, joining needs exactly that code in a `Join-Code` header, and otherwise gets
  403 `wrong_join_code`, whether or not the name is taken. Logging in needs no code. A `JOIN_CODE`
  of under 16 characters, even an empty one, stops the service from starting. Without one, anyone
  may join. Wrong codes aren't slowed down.
- Members are trusted. Any of them may assign or hand a walk to any other, who isn't asked first.
  Trials have a quota on memory, and walks and their histories have none.
- Trials, walks and accounts can't be changed or deleted, apart from a walk's scorer. A breeder has
  at most 1,000 trials, and a trial at most 100 walks.
