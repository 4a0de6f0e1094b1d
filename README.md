# Trial Plot Scoring Walk

An HTTP service that leads a scorer through a field of coded plots, and notices when the answers
seem to have slipped by a plot or a row.

A breeder uploads a trial and assigns a walk to a scorer. The service names one plot at a time, up
one row and down the next, and compares the recent answers with the breeder's empty plots and
earlier measurements, along the route and along shifted and reversed versions of it. When another
alignment fits better, it asks for a stake scan and up to three repeat ratings. It then moves the
scores that it's sure of, has the doubtful and the skipped plots rated again, and goes on. The
breeder gets the corrected table, and a history with every original entry, and can send plots back
for a second look, or hand the walk over to another scorer.

## Running it

    stet build
    tmp/main

It listens on 127.0.0.1:8080 and keeps its data in data/. `HOST`, `PORT` and `DATA` change those.
The data has to fit in memory, whose limit is the machine's, or else `STET_MEMORY`, such as `2G`.

**Set `JOIN_CODE` wherever strangers can reach the service.** Without it anyone can sign up, and can
use up the room for trials for good. It needs at least 16 characters, or the service won't start.
Make it hard to guess, and put no whitespace at its ends, which a header can't carry. Accounts that
were made before it was set still work.

This example needs curl and python3, and has no join code:

```sh
url=127.0.0.1:8080
field() { python3 -c "import json, sys; print(json.load(sys.stdin)['$1'])"; }
ann=$(curl -s $url/join --json '{"name":"ann","password":"a long password"}' | field token)
sam=$(curl -s $url/join --json '{"name":"sam","password":"a long password"}' | field token)
breeder() { curl -s -w '\n' -H "Authorization: Bearer $ann" "$url$@"; }
scorer() { curl -s -w '\n' -H "Authorization: Bearer $sam" "$url$@"; }

trial=$(breeder /trials --json @samples/small-trial.json | field id)
walk=$(breeder /trials/$trial/walks --json '{"scorer":"sam"}' | field id)

scorer /assignments/$walk
scorer /assignments/$walk/scans --json '{"step":1,"stake":"S101"}'
scorer /assignments/$walk/ratings --json '{"step":2,"values":{"height":82,"health":7}}'
scorer /assignments/$walk/ratings --json '{"step":3,"reasons":{"height":"empty","health":"empty"}}'

breeder /walks/$walk/table
breeder /walks/$walk/history
```

## The API

`POST /join` and `POST /login` take a `name` and a `password`, and return the bearer `token` that
the other routes need. `POST /logout` ends it. If `JOIN_CODE` is set, `POST /join` also needs that
code in a `Join-Code` header, or it gets 403 `wrong_join_code`. A list has `items`, and a `next` to
pass as `?from=`.

**A name is only a name.** It may look like an email address, but nobody checks whose address it is.
So before you give a walk to `jo@example.com`, ask Jo whether that's the name they joined with.

| A breeder's route | |
|-|-|
| `POST /trials` | Adds a trial, like [samples/small-trial.json](samples/small-trial.json) |
| `GET /trials`, `GET /trials/:id` | Lists their trials, or returns one |
| `POST /trials/:id/walks` | Assigns a walk to the member named in `scorer`, with an optional `scan_row_ends` |
| `GET /trials/:id/walks` | Lists a trial's walks, each with its `scorer` and `scan_row_ends` |
| `GET /walks/:id/table` | The plots in the route's order, each with a cell for each trait |
| `GET /walks/:id/history` | Every entry and what became of it, and every scan and decision |
| `POST /walks/:id/send-back` | Has the scorer take a second look at the `plots` whose codes it lists |
| `POST /walks/:id/hand-over` | Gives the walk to the member named in `scorer` |
| `POST /walks/:id/close` | Ends a walk early |

**`scan_row_ends` is true unless you send `false`.** With it, the scorer scans a stake at each row's
end before they turn. In 12 rows of 20 plots that took 13 scans a walk in place of 5, and a slip
that would have ended at the turn spoiled 2 of 240 walks in place of 101. The last section has the
figures. A stored walk keeps the value that it's listed with, which is `false` if it's older than
the option.

A trial has up to 12 `traits`, and up to 5,000 plots in `rows`, each listed from column 1. A plot
has a `code`, and may have a `stake` (its barcode, if that isn't the code), a `variety`,
`"empty": true` and `earlier` measurements by trait. Those can be on any scale that rises with the
trait's own. Numbers have at most two decimal places.

Trials may take a quarter of the memory limit, and no breeder may hold more of that than is left
free. A trial that doesn't fit gets 409 `no_room`. For each GB, a lone breeder has room for about
12 of the very largest trials, or 850 with 500 plots and two measurements each.

| A scorer's route | |
|-|-|
| `GET /assignments` | Lists their walks |
| `GET /assignments/:id` | The current prompt |
| `POST /assignments/:id/scans` | Sends a `stake`, or `"stake_missing": true` |
| `POST /assignments/:id/ratings` | Sends each trait in `values` or in `reasons` |
| `POST /assignments/:id/checks` | Asks for a check, as when they've lost count or before a break |

Each answer carries the prompt's `step`, and returns the next prompt. An answer to any other step
gets 409 `wrong_step`. A prompt's `task` is one of these:

- `find`: go to its `plot`, and scan the stake. Another stake gets a 409 that says where it is.
- `rate`: rate its `traits` for its `plot`.
- `scan`: scan the stake of the plot that was rated last, whichever that is.
- `done`: the walk is over, unless its breeder sends plots back.

If the service's own check finds no stake, the scorer rates the next plot in the row and scans
there, and that scan decides all of the waiting ratings. NOTES.md says when repeats come instead.
If the scorer then finds a stake that this check was told is missing, they weren't where they
thought. The repeats are finished, and the other waiting plots are all rated again.

A cell is `{"value": 82.00}` or `{"reason": "dead"}`. A scorer's reasons are `empty`, `dead`,
`damaged` and `unreachable`. The service adds `unconfirmed`, for a plot whose rating is waiting for
the next scan, and `not_scored`. A plot that the breeder calls empty always has `empty` cells, and
its line has `"found_planted": true` if its accepted entry has a value or `dead` for any trait.

In the history, a `rated` event has the `scorer` who made its entry, and its `outcome` as of now:
`pending`, `kept`, `moved`, `superseded` if its plot already had an accepted entry, such as a
repeat, or `set_aside` if its plot isn't known. A `settled` event lists the entries that a check or
a handover decided, each under that same outcome. Its `slip` is the one that the check acted on,
even if every entry that it would have moved was superseded.

### Sending plots back

A breeder who doubts some scores sends `{"plots": ["P9", "P3"]}`, during the walk or after it, and
gets 204. A plot that's listed twice, or already awaits a second look, counts once. Anyone else gets
404. A refused request changes nothing, and the other refusals come in this order:

- 400 for an empty list, or a code that isn't the trial's.
- 409 `walk_over` if the walk is `closed`.
- 409 `not_accepted` if a listed plot has no accepted entry yet.
- 409 `too_often` if a listed plot has had three second looks in this walk.

When the walk would otherwise be over, the scorer gets a `find` and a `rate` for each of those
plots, and isn't told why. A scorer who has finished isn't notified, and has to get the prompt
again. The new rating replaces the old entry, unless it says `unreachable` for every trait.

The table is `in_progress` while a look is awaited. The line of a plot that was ever sent back has
`second_look`, for the latest time: `awaited`, `replaced` or `unreachable`. The history has a
`sent_back` event with the `plots` that a request newly sent back. A replaced entry keeps its cells
and its `outcome`, and gains `replaced_by`, the new entry's number.

### Handing a walk over

The breeder sends `{"scorer": "kim"}`, during the walk or after it, and gets 204. Naming the present
scorer changes nothing. Anyone else gets 404. Then comes 400 for a name that isn't a member's or is
the breeder's own, and then 409 `walk_over` if the walk is `closed`.

The walk keeps its id and its `scan_row_ends`, and moves to the new scorer's assignments. Its routes
give the old scorer 404. The new one starts with a `find` for the plot where the work goes on, or
`done` if the walk is `complete`, and takes any second looks. The table and the trial's list of
walks name them, and the history has a `handed_over` event with the names in `from` and `to`.

**If there's time, have the old scorer ask for a check and scan before the handover.** Nobody else
can confirm where they stood, so ratings that are still waiting for a scan are `set_aside`, and the
new scorer rates those plots again. That can be some 60 plots, or one row with `scan_row_ends`. A
check that has got as far as its repeats carries on with the new scorer.

## What's proved

The proofs cover the calls that return, and take the store's library at its word. The code around
them is only tested: reading and writing the JSON, finding the member that a breeder names as
`scorer`, storing a new walk or the plots that are sent back, and that each GET route sends the
table, history or prompt that the proofs are about.

A `find` counts as answered even if the scorer says that its stake is missing. So "a rating that
follows a `find`" may rest on their word alone, and its `basis` then says so.

**Moves**
- An entry counts for a plot other than the one that was named only if the first scan after it
  that found a stake put the scorer at the wrong plot, and one slip explains both that scan and the
  move. What each slip means is stated in rows and columns, apart from the code that applies it.
- A scan is recorded for the plot whose stake has the barcode that was sent, and goes with the
  rating just before it. No two plots of a trial that passes validation share a barcode or a code.
- A rating that follows a `find` is never moved or set aside.
- A scorer who asks for a check in place of a rating isn't asked to rate next. If they had just
  found a plot, they're sent to find the same one. At a `find` or a `scan`, asking changes nothing.
- The route visits each plot once, and a prompt names the plot that its answer is recorded for.

None of that says that a score ends up where it was really made. Several slips can explain one scan.
Which one the scorer made, and at which plot it began, are judgments, as the last section says.

**Row ends**
- With `scan_row_ends`, no rating is waiting for a scan when the scorer is told to turn. That holds
  of a new walk, and every answer, sending, handover and closing keeps it so.

**Missing stakes**
- Say that a check's scan finds no stake when a plot has just been named and rated. Once a scan of
  that plot's stake has been recorded, no later answer in that check keeps or moves a waiting
  rating. That repeats do stand in for a stake that really is missing is only tested.

**Second looks**
- A request that isn't refused sends back just the listed plots that don't await a look yet, each
  once and in the route's order. It never does so in a closed walk, or for a plot that has no
  accepted entry or has had three looks. Which refusal comes when, and that a good request gets
  none, are only tested.
- A sending leaves the scorer's task and step as they are, unless they were done, and changes no
  entry's outcome and no plot's accepted entry.
- A plot's accepted entry is only replaced while the plot awaits a look, by a rating that followed a
  `find` for it. A plot only awaits one after a sending that has it, and that rating ends the wait.
- That rating does replace the entry, unless it says `unreachable` for every trait. Then it's
  `superseded`, and the old entry stands.

That looks come last and in the route's order, and open no check, is only tested.

**Handovers**
- A handover stores the new scorer, and adds an event with the old name and the new. Only the walk's
  present scorer is given a new prompt, or has an answer taken.
- It changes no plot's accepted entry or second look. It sets aside the entries that are waiting,
  unless their check has repeats to do, and changes no other outcome.
- It moves the step on, and a finished walk stays finished. Otherwise the new scorer starts with a
  `find`, unless no plot is left to rate.
- If the old scorer had been sent to find a plot and hadn't rated it, that `find` is for the same
  plot. Otherwise it's for the plot that they were to rate next, or for one that has no accepted
  entry or awaits a second look.
- An entry's `scorer` is whoever had the walk when it was made, going by the history's handovers.
  Later events never change that name.

That last rule rests on two things that are checked on every change: only the present scorer adds an
entry, and each change of scorer has a `handed_over` event with the true names. These are only
tested: the refusals, an answer that's repeated under an `Idempotency-Key`, and that no later prompt
asks for a plot with an accepted entry unless it was sent back.

**Original entries**
- A rating is stored with just the values and reasons that were sent, each under its own trait.
  Whatever else an answer stores is one of the service's own decisions. A refused answer stores
  nothing.
- No route changes or removes a trial, a walk or an event, apart from a walk's scorer, or puts an
  event anywhere but at the end of its walk's history.
- A walk is replayed from just its own stored events, and has each of their ratings and scans, and
  no others. That the events are read in order is checked on every call.
- An answer is only taken for the walk's current step, and a rating or a scan moves that step on.
  The walk's rules never refuse the scan or the properly filled rating that the step asks for.

**The table**
- It has a line for each plot, with a cell for each trait. A cell is `empty` if the breeder calls
  the plot empty. Otherwise it has the accepted entry's own value or reason. With no accepted entry
  it's `unconfirmed` if a rating for which the plot was named is waiting, and `not_scored` if not.
- A line's `second_look` is what came of its plot's latest sending, if there was one.
- A line has `found_planted`, as `true`, just when the breeder calls its plot empty and its accepted
  entry has a value or `dead`.
- No entry counts for two plots. An entry's outcome, once it isn't `pending`, never changes, and
  nothing but a second look replaces a plot's accepted entry.
- Unless the breeder closes it, a walk isn't over until every plot has an accepted entry, and none
  awaits a second look. A `complete` table has no `unconfirmed` or `not_scored` cell.

**The history**
- It shows each stored event once and in order, with the plots, values and reasons that were stored.
  The cause that it gives for a check is only tested.
- A `settled` event lists each entry that it decided under that entry's `outcome`, and under no
  other. A check decides every entry that was waiting.
- The entry that a line of the table names is `kept` at that plot or `moved` to it, and has no
  `replaced_by`. It has the line's cells, unless the breeder calls the plot empty.
- An entry's `replaced_by` names a `kept` rating of the plot that it had counted for.

**Blindness**
- The prompt for a given step and task is the same whatever the varieties, earlier measurements,
  empty plots and barcodes are, and it's made without any rating.
- At a given step and task, an answer gets the same refusal, or none, whatever the varieties,
  earlier measurements, empty plots and stored ratings are. Refusals do say whether a barcode is in
  the trial, and where.

Which task comes next isn't covered. When a check comes, and which plots are repeated, depend on the
measurements and the walk's own ratings, so they tell a scorer that something may not fit. So does a
second look. Codes and the trial's name are shown as the breeder wrote them.

**Joining**
- Only `POST /join` makes an account with a password. If the service has a join code, it does so
  only for a request that has that code in a header. Reading `JOIN_CODE`, which header it is, and
  that the right code is let in are only tested.

## What's checked as it runs, or only tested

Every change is checked against the rules on who may add trials, walks and history, and on how many.

These are only tested:
- Who may read what, answers that race, crashes and full disks.
- That the join code is never in a reply, a log or the stored data.
- That uploading trials can't stop a walk or a restart (test/crowding.py).
- That a scorer is sent the same on every route, through a check, its repeats and its refusals, when
  the varieties or another walk's ratings differ, or when the measurements or their own ratings
  differ but rise and fall alike.
- That the JSON of the table and the history agrees with what a careless scorer sent, and that the
  entry which was made at a scanned stake counts for that plot or for none (src/audit.tests).
- That a check with no stake tries the next plot's, and when it turns to repeats.
- That a walk with sendings at any moment goes just as it would have without them, until it would be
  over (src/second_looks.tests).
- That a walk ends within three ratings a plot, apart from second looks, and a whole walk of the
  largest trial through the built server.

## How often a slip is missed

Noticing a slip and finding where it began are statistical, and are only tested, with made-up fields
and scorers. **A slip that ends before the next scan is often missed,** as when a scorer skips or
doubles a plot and gets back in step at the row's end. The scan then finds nothing wrong, and only
the earlier measurements and the empty plots can show it. The table still says `complete`.
`scan_row_ends` puts a scan before each turn. It's on by default, but in this section it's off
except where it's named.

Each line below is 80 walks through 12 rows of 20 plots with two traits, where 3% of the plots are
empty. In each walk, the scorer skips or doubles one plot. src/whole_walks.tests checks the figures.

| The slip lasts until | Earlier measurements' correlation with the truth | Walks with a score on the wrong plot | Wrong plots in all | More ratings a walk |
|-|-|-:|-:|-:|
| a scan | 0.9 | 0 of 80 | 0 | 5 |
| a scan | 0.7 | 0 of 80 | 0 | 9 |
| a scan | no measurements | 0 of 80 | 0 | 29 |
| a scan with one stake missing | 0.9 | 0 of 80 | 0 | 21 |
| a scan with one stake missing | 0.7 | 0 of 80 | 0 | 25 |
| a scan with one stake missing | no measurements | 0 of 80 | 0 | 41 |
| a scan with the next stake missing too | 0.9 | 0 of 80 | 0 | 32 |
| a scan with the next stake missing too | 0.7 | 0 of 80 | 0 | 36 |
| a scan with the next stake missing too | no measurements | 0 of 80 | 0 | 48 |
| the row's end | 0.9 | 15 of 80 | 47 | 4 |
| the row's end | 0.7 | 26 of 80 | 112 | 5 |
| the row's end | no measurements | 60 of 80 | 573 | 5 |
| the row's end, with `scan_row_ends` | 0.9 | 1 of 80 | 4 | 5 |
| the row's end, with `scan_row_ends` | 0.7 | 1 of 80 | 1 | 7 |
| the row's end, with `scan_row_ends` | no measurements | 0 of 80 | 0 | 13 |
| the same, and its check finds no stake | 0.9 | 0 of 80 | 0 | 14 |
| the same, and its check finds no stake | 0.7 | 0 of 80 | 0 | 16 |
| the same, and its check finds no stake | no measurements | 0 of 80 | 0 | 19 |

This is what `scan_row_ends` costs a scorer who makes no slip, in a walk of those fields with a
correlation of 0.9. The scans include those for a `find`.

| Stakes that are missing | Scans without it | Scans with it | More ratings without it | More ratings with it |
|-|-:|-:|-:|-:|
| none | 5 | 13 | 0 | 0 |
| one in ten | 6 | 18 | 0 | 4 |

Other made-up fields give somewhat different figures. On those, a slip that lasts until a scan has
left a score on the wrong plot in about one walk in a hundred, and in up to six if most plots get
the same mark, or the scorer's repeats are rough.

### Repeats in place of a scan

Repeats have to stand in for the scan if two stakes in a row are missing, if a missing one ends its
row or its run of plots, if the scorer asked for a check that finds none, and at the very middle of
a reversed row. Above, only the plots where the scorer stood lack a stake, so a repeat's `find`
shows the slip. **If the plots that were named lack theirs too, repeats often pass a slip,** and the
more so where neighbors are alike. These are the spoiled walks in 80, with `scan_row_ends`, when
both stakes are missing at the end of the row that has the slip. Measurements correlate 0.9.

| The marks | Two traits, measured | Two, not measured | One trait, measured | One, not measured |
|-|-:|-:|-:|-:|
| vary from plot to plot | 2 | 6 | 5 | 18 |
| are 0 on four plots in five | 10 | 11 | 23 | 20 |
| rise steeply along the row | 27 | 32 | 34 | 30 |

On a slope whose last plots are all alike, they can pass every time.

### Longer jumps

A scorer who skips three plots or more, or goes back as far, has those plots rated again. Such a
jump can end at the same stake as a reversed or mistaken row, and where the ratings can't tell
which it was, they're neither kept nor moved. With no measurements, that costs a row that really was
reversed a few more ratings.

The tests have jumps of three to seven plots that last until a scan, in rows of 2, 4 and 10, with
and without measurements and `scan_row_ends`. They spoil none of 960 walks. A wider trial, made once
with jumps of up to ten plots in rows of 2 to 20, **left a score on the wrong plot in 16 of 38,400
walks,** and in at most 2 of 100 for any one kind of field and jump. A jump that ends before the
next scan is often missed, like any other slip.

### Wild numbers

A rating such as 870 for 87, or an earlier measurement such as -999, is accepted as entered, and the
checks leave it out when they learn what's usual. **They bear about one wild number in ten,** too
high or too low, among a trait's ratings or its measurements. A wild rating still disagrees with its
own repeat, which can have the waiting plots rated again. These walks are like those above, with one
trait, a correlation of 0.9, and a slip that ends with its row.

| Wild numbers | None | One in ten | One in five | One in two |
|-|-:|-:|-:|-:|
| Walks spoiled, with wild ratings | 28 of 80 | 27 | 32 | |
| Walks spoiled, with wild measurements | 28 of 80 | 29 | 31 | 47 |

A number is wild if it's over seven times as far from the middle one as is typical, among the last
120 accepted ratings and those that are waiting, or their plots' measurements. That fails once the
wild ones outnumber the others that differ from the middle one. So fewer can be borne in a walk's
first few plots, and where most marks are 0.

### Handovers

The checks don't tell one scorer's marks from another's. That was measured once, with no stake
missing, a handover near the slip, and a new scorer who found every plot taller by up to three times
the field's spread. A slip that lasted until a scan left a score on the wrong plot in up to 4 of 400
walks, against up to 2 with no handover.
