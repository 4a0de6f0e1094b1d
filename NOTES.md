# Notes

## Open questions about the spec

- **Should there be more scans, to catch a slip that ends with its row?** There aren't, so a scorer
  who skips or doubles a plot and gets back in step at the turn often leaves scores on the wrong
  plots, in a table that says `complete`. README.md has the figures. A single reversed row is missed
  in the same way. The alternative is a scan at the end of every row.
- **Should three repeats be enough when a scan can't show a slip?** They are, with no stake or at
  the very middle of a row. They sometimes agree by chance, and the slipped scores then stand. The
  alternatives are to scan the next plot, or always to rate the waiting plots again.
- **Should a scorer be able to ask for a check between finding a plot and rating it?** They get the
  same prompt back, and their rating is accepted at once, even if they've left the plot since.
- **Should a repeat that says `unreachable` or `damaged` replace a value?** It does, like any other
  repeat, and the value is then only in the history.
- **Is a plot's code what its stake's barcode holds?** The breeder may give each plot a separate
  `stake`, which scorers are never sent. Without one the barcode is the code, and a scorer could
  type that in from anywhere.
- **Should the scorer be told which plots are empty?** They aren't. They report an empty plot like
  any other, which is the best landmark that the service has.
- **What if a stake is missing?** The walk goes on without it, and no score is moved. A plot that
  the scorer was sent to find is taken on their word, and its `basis` in the table says so. In a
  check, the last three plots are repeated in place of the scan. Unless those repeats agree, with
  none that clearly doesn't, all of the waiting plots are rated again. If they do, only the plots
  that seem to have slipped are.
- **May the service ask for scans when it suspects nothing?** It does, at the first plot, after any
  jump, at the end of each run of plots, and about every 60 plots. Otherwise a slip that the marks
  don't show would spoil the rest of the field.
- **What if the scorer finds plants on a plot that the breeder calls empty?** The table says
  `empty`, and the rating is only in the history. So is any other reason that they give, such as
  `dead`.
- **Who may be a breeder or a scorer?** Anyone may sign up, and may assign a walk to any other
  member, who isn't asked first. So a stranger can fill a scorer's list, and with enough accounts
  can use up the room for new trials. Walks and their histories have no quota on memory, so a
  stranger could still fill it with millions of requests. The alternative is sign-up by invitation.

## Rules that must always hold

1. A score is never moved to another plot without a stake scan that confirms the slip.
2. What a scorer entered is never changed or removed.
3. Each plot ends with one accepted value or a reason for each trait, and no entry counts for two
   plots.
4. A scorer is never sent a variety name, an earlier measurement or a rating, even their own.
5. Only a trial's breeder sees its data, and only a walk's scorer answers for it.
6. An answer that's sent twice counts once, so the service never causes a slip itself.

## Other rules

- The slips that can be mended by moving scores are one or two plots either way, one row either way,
  a reversed row, and a reversed row next to the right one. After any other, the plots are rated
  again.
- A slip that had put itself right before the scan isn't moved. If it's noticed, its plots are rated
  again.
- The middle plot of a reversed row is its own mirror image, so its entry can be `moved` to the plot
  that was named. Its line in the table then has no `moved_from`.
- Repeats that clearly disagree stop a move, even one that the scan confirms. A value disagrees with
  `dead` and `empty`, but not with `damaged` or `unreachable`.
- A rating that follows a `find` is accepted at once, so a repeat takes the place of the original.
  Otherwise, of two entries for one plot, the one that was accepted first stands.
- A plot that has been rated twice in vain has to be found by its stake.
- A check waits one plot if the scorer is in the very middle of a row, where a scan can't show that
  the row is reversed. If it can't wait, because the scorer asked for it or the run of plots ends
  there, it goes on as if the stake were missing, and repeats the last three plots that a reversal
  would misplace.
- Closing a walk leaves the ratings since the last scan `unconfirmed`, for good.
- A scorer can't take back a rating, and a breeder can't score their own trial.
- Trials, walks and accounts can't be changed or deleted. A breeder has at most 1,000 trials, and a
  trial at most 100 walks.
