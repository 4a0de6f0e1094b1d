# Trial Plot Scoring Walk

In a seed trial, a scorer walks up and down hundreds of plots that look alike, and rates each one.
If they skip a plot or take the wrong row, every later score lands on the wrong variety. This HTTP
service leads the scorer through the field, notices such slips, and puts them right.

A breeder uploads a trial and assigns a walk to a scorer. The service names one plot at a time, and
compares the answers with the breeder's empty plots and earlier measurements. At each row's end, or
sooner if a shifted or reversed route fits better, it opens a *check*: the scorer scans the stake
where they stand, and may repeat up to three ratings. The service then keeps or moves the scores
that it's sure of, and has the other plots rated again. The breeder gets the corrected table, and a
history with every original entry. The scorer never sees a variety or an earlier rating.

## Running it

    stet build
    tmp/main

It listens on 127.0.0.1:8080 and keeps its data in data/. `HOST`, `PORT` and `DATA` change those.
The data has to fit in memory, whose limit is the machine's, or else `STET_MEMORY`, such as `2G`.

**Set `JOIN_CODE` wherever strangers can reach the service.** Without it anyone can sign up, and can
use up the room for trials for good. It needs at least 16 characters, or the service won't start.
Make it hard to guess, since wrong codes aren't slowed down, and put no whitespace at its ends.

## A walk with a slip

Run this in bash from the project's folder, with curl and jq, against a new service with no join
code. Ann uploads [a trial of six plots](samples/small-trial.json), whose route is 101, 102, 103,
203, 202 and 201. She assigns it to Sam, who asks what to do.

```sh
url=127.0.0.1:${PORT:-8080}
join() { curl -s $url/join --json '{"name":"'$1'","password":"a long password"}' | jq -r .token; }
ann=$(join ann) sam=$(join sam)
breeder() { curl -s -H "Authorization: Bearer $ann" "$url$@"; }
scorer() { curl -s -H "Authorization: Bearer $sam" "$url$@"; }

trial=$(breeder /trials --json @samples/small-trial.json | jq -r .id)
walk=$(breeder /trials/$trial/walks --json '{"scorer":"sam"}' | jq -r .id)
scorer /assignments/$walk | jq -c '{step, task, plot}'
```
```text
{"step":1,"task":"find","plot":{"code":"101","row":1,"column":1,"heading":"up"}}
```

Each answer carries the prompt's `step`, and gets the next prompt back. Sam rates 101, but then
walks past 102, which is empty. So he's one plot ahead, until the scan at the row's end shows it.

```sh
answer() {
  scorer /assignments/$walk/$1 --json "$2" | jq -r '"\(.step) \(.task) \(.plot.code // "-")"'
}
scan() { answer scans '{"step":'$1',"stake":"'$2'"}'; }
rate() { answer ratings '{"step":'$1',"values":{"height":'$2',"health":'$3'}}'; }

scan 1 S101; rate 2 82 7
rate 3 70 6  # He's told 102, and is at 103.
rate 4 88 9  # He's told 103, and is at 203.
scan 6 S203
```
```text
2 rate 101
3 rate 102
4 rate 103
6 scan -
8 find 203
```

The service has him find and rate the three plots in doubt, and then leads him on to the end.

```sh
{
  scan 8 S203; rate 9 88 9
  scan 10 S103; rate 11 70 6
  scan 12 S102; answer ratings '{"step":13,"reasons":{"height":"empty","health":"empty"}}'
  scan 15 S202; rate 16 60 4; rate 17 96 7; scan 19 S201
} | tail -1

breeder /walks/$walk/table | jq -c '.status, (.plots[] | [.code, .cells[][]])'
breeder /walks/$walk/history | jq -c '.events[2, 3] | {entry, plot, outcome}'
```
```text
21 done -
"complete"
["101",82,7]
["102","empty","empty"]
["103",70,6]
["203",88,9]
["202",60,4]
["201",96,7]
{"entry":2,"plot":"102","outcome":"set_aside"}
{"entry":3,"plot":"103","outcome":"set_aside"}
```

Every plot has its own scores, and the history still has the two that slipped. After a longer slip,
the entries that the service is sure of are `moved`, and needn't be made again. Some versions of jq
print 82 as 82.00.

## The API

`POST /join` and `POST /login` take a `name` and a `password`, and return the bearer `token` that
the other routes need. `POST /logout` ends that token. If `JOIN_CODE` is set, joining also needs it
in a `Join-Code` header. A list has up to `?limit=` `items` (1 to 200), and a `next` to pass as
`?from=`. [NOTES.md](NOTES.md) has the finer rules, such as which refusal comes when.

| A breeder's route | What it does |
|-|-|
| `POST /trials` | Adds a trial, like the sample |
| `GET /trials`, `GET /trials/:id` | Lists their trials, or returns one |
| `POST /trials/:id/walks` | Assigns a walk to the member named in `scorer` |
| `GET /trials/:id/walks` | Lists a trial's walks, each with its `scorer` and `scan_row_ends` |
| `GET /walks/:id/table` | Returns the plots in the route's order, with a cell for each trait |
| `GET /walks/:id/history` | Returns every entry and its outcome, and every scan and decision |
| `POST /walks/:id/send-back` | Asks for a second look at the `plots` whose codes it lists |
| `POST /walks/:id/hand-over` | Gives the walk to the member named in `scorer` |
| `POST /walks/:id/close` | Ends a walk early |

| A scorer's route | What it does |
|-|-|
| `GET /assignments`, `GET /assignments/:id` | Lists their walks, or returns one's current prompt |
| `POST /assignments/:id/scans` | Sends a `stake`, or `"stake_missing": true` |
| `POST /assignments/:id/ratings` | Sends each trait in `values` or in `reasons` |
| `POST /assignments/:id/checks` | Asks for a check, as when they've lost count or before a break |

**A trial** has up to 12 `traits`, and up to 5,000 plots in `rows`, each listed from column 1. A
plot has a `code`, and may have a `variety`, `"empty": true`, and `earlier` measurements on any
scale that rises with the trait's own. Numbers have at most two decimal places. Give a plot a
`stake` too, or its barcode is its code, which a scorer could type in from anywhere.

**A walk** has a scan before each turn, unless it's assigned with `"scan_row_ends": false`. A
member's name may look like an email address, but nobody checks whose address it is. So before you
give a walk to `jo@example.com`, ask Jo whether that's the name they joined with.

**A prompt's** `task` is `find` (go to its `plot` and scan the stake), `rate` (rate its `traits`),
`scan` (scan the stake of the plot that was rated last, whichever that is) or `done`.

**A cell** is `{"value": 82.00}` or `{"reason": "dead"}`. A scorer's reasons are `empty`, `dead`,
`damaged` and `unreachable`. The service adds `unconfirmed`, for a plot whose rating is waiting for
a scan, and `not_scored`. In the history, an entry's `outcome` is `pending`, `kept`, `moved`,
`superseded` if its plot already had an accepted entry, or `set_aside` if its plot isn't known.

**Plots can be sent back** during the walk or after it, up to three times each. The scorer is led to
them when the walk would otherwise be over, and isn't told why. One who has finished isn't notified,
and has to get the prompt again. The new rating replaces the old one whole, unless it says
`unreachable` for every trait.

**Before a handover, have the old scorer ask for a check and scan,** if there's time. Nobody else
can confirm where they stood, so the new scorer has to redo the ratings that are waiting for a scan.
That can be one row, or some 60 plots without `scan_row_ends`.

## What's proved

The proofs cover the calls that return, and take the store's library at its word. **They don't say
that a score ends up where it was really made.** Which slip a scorer made, and where it began, are
judgments, which the last section measures. A `find` counts as answered even if the scorer says that
its stake is missing, so a rating that follows one may rest on their word, as its `basis` then says.

- **A score is only moved after a scan.** The first scan after it that found a stake put the scorer
  at the wrong plot, and one slip explains both that scan and the move. A rating that follows a
  `find` is never moved or set aside.
- **An answer is recorded for the plot that its prompt names,** and the route visits each plot once.
  A check's scan is recorded for the plot with that barcode, which no other plot has. Only an answer
  to the current step is taken, and a rating or a scan moves that step on. The walk's rules never
  refuse the scan or the properly filled rating that the step asks for.
- **With `scan_row_ends`, no rating is waiting for a scan when the scorer is told to turn.** In any
  walk, a scorer who asks for a check in place of a rating isn't asked to rate next.
- **Repeats don't outweigh a stake.** Say that a check is told that the named plot has no stake.
  Once a scan of that stake is recorded, no later answer in the check keeps or moves a waiting
  rating.
- **The original entries are kept.** A rating is stored just as it was sent, and a refused answer
  stores nothing. No route changes or removes a trial, a walk or an event, apart from a walk's
  scorer, and events are only added at the end. A walk is replayed from just its own events.
- **Each plot ends with one value or reason for each trait.** A cell shows its plot's accepted
  entry, or is `empty` if the breeder calls the plot empty, or says why there's no entry. No entry
  counts for two plots. Unless it's closed, a walk isn't over until every plot has an accepted entry
  and none awaits a second look.
- **The history agrees with the table.** It shows each stored event once and in order, and names
  whoever had the walk when each entry was made. An outcome that isn't `pending` never changes. The
  entry that a line of the table names is `kept` at that plot or `moved` to it.
- **Only a second look replaces an accepted entry,** once for each sending, by a rating that
  followed a `find` for that plot. A request sends back just the listed plots that don't await a
  look yet, and never one with no accepted entry or with three looks, or one in a closed walk. It
  leaves the scorer's task and step as they are, unless they were done.
- **A handover changes no accepted entry.** It sets aside the waiting ones, unless their check has
  repeats to do, and the new scorer starts with a `find` if any plot is left. Only a walk's present
  scorer is given a new prompt, or has an answer taken.
- **A scorer is kept blind.** For a given step and task, the prompt and any refusal are the same
  whatever the varieties, earlier measurements, empty plots and stored ratings are. Which task comes
  next isn't covered, so a check or a second look does tell a scorer that something may not fit.
  Codes and the trial's name are shown as written, and a refusal says where a barcode is.
- **Joining needs the code.** Only `POST /join` makes an account with a password, and if the service
  has a join code, only for a request that has it in a header.

## What's checked as it runs, or only tested

Every change is checked against the rules on who may add trials, walks and events, on how many, and
that each change of scorer has an event with the true names. Every replay checks that the events
come in order. These are only tested:

- The code around the proofs: reading and writing JSON and settings, finding a member by name,
  storing a new walk or a sending, and that each GET route sends what the proofs are about.
- Who may read what, which refusal comes when, and that a good sending or join code is let in.
- Answers that race or are repeated under an `Idempotency-Key`, crashes and full disks.
- That the join code is never in a reply, a log or the stored data.
- That a check with no stake tries the next plot's, and then lets repeats stand in for the scan.
- That second looks come last and in the route's order, and that no other prompt asks for a plot
  with an accepted entry.
- That a walk ends within three ratings a plot, apart from second looks.
- That the largest trial can be walked, and that uploading trials can't stop a walk or a restart.

`stet prove` checks the proofs, and `stet test --scripts` runs the tests and the example above. The
tests that call the server are in src/scenes/, with a file for each subject.

## How often a slip is missed

Noticing a slip is statistical, and is only tested, with made-up fields and scorers. A walk is
*spoiled* if it ends with a score on the wrong plot, and its table then still says `complete`.
src/readme_figures.tests checks these figures, apart from those that were counted once.

### In a default walk

Each figure is for 80 walks through 12 rows of 20 plots with two traits, where 3% of the plots are
empty. In each walk the scorer skips or doubles one plot, and would get back in step at the turn.

| Earlier measurements' correlation with the truth | 0.9 | 0.7 | None |
|-|-:|-:|-:|
| Spoiled walks | 1 | 1 | 0 |
| Wrong plots in all | 4 | 1 | 0 |
| More ratings a walk | 5 | 7 | 13 |
| Spoiled walks, if the check finds no stake | 0 | 0 | 0 |
| More ratings a walk, if the check finds no stake | 14 | 16 | 19 |

With good measurements, a scorer who makes no slip scans 13 stakes and repeats nothing. If one stake
in ten is missing, that's 18 scans and 4 more ratings. In other fields, counted once, a slip that
lasted until a scan spoiled about one walk in a hundred, and up to six if most plots got the same
mark or the scorer's repeats were rough. These are the known limits:

- **With no earlier measurements, a skip and a double inside one row go unseen,** even with
  `scan_row_ends`. When it was counted once, that spoiled 40 of 40 walks.
- **Uneven fields cost a faultless scorer repeats.** In 12 rows of 20 unmeasured plots, with
  `scan_row_ends`, one count found 7 more ratings a walk where most marks were 0, and 85 on a steep
  slope.
- **A jump of three plots or more can pass for a reversed or mistaken row.** Jumps that last until a
  scan spoil none of the tests' 960 walks, half of which have no `scan_row_ends`. A wider count,
  made once with jumps of up to ten plots, found 16 spoiled in 38,400, and at most 2 in 100 for any
  one kind of field and jump.
- **Repeats often pass a slip if the named plot has no stake either,** as well as the one where the
  scorer stands. On a slope whose last plots are all alike, they can pass every time. These are the
  spoiled walks in 80, when both are missing at the end of the row that has the slip, and any
  measurements correlate 0.9:

| The marks | Two traits, measured | Two, not measured | One trait, measured | One, not measured |
|-|-:|-:|-:|-:|
| vary from plot to plot | 2 | 6 | 5 | 18 |
| are 0 on four plots in five | 10 | 11 | 23 | 20 |
| rise steeply along the row | 27 | 32 | 34 | 30 |

### Without `scan_row_ends`

A scorer who makes no slip then scans only 5 stakes, or 6 if one in ten is missing. But **a slip
that ends at the turn is often missed,** since the next scan finds nothing wrong. Each cell has the
spoiled walks in 80, and then the extra ratings a walk.

| The slip lasts until | Correlation 0.9 | 0.7 | No measurements |
|-|-:|-:|-:|
| the row's end | 15, and 4 | 26, and 5 | 60, and 5 |
| a scan | 0, and 5 | 0, and 9 | 0, and 29 |
| a scan with one stake missing | 0, and 21 | 0, and 25 | 0, and 41 |
| a scan with the next stake missing too | 0, and 32 | 0, and 36 | 0, and 48 |

**The checks bear about one wild number in ten,** such as 870 for 87 or a measurement of -999, and
fewer in a walk's first plots or where most marks are 0. With one trait and a correlation of 0.9, a
slip that ends at the turn spoils 28 of 80 walks. That's 27 and 32 if one rating in ten or five is
wild, and 29, 31 and 47 if one measurement in ten, five or two is.

The checks don't tell one scorer's marks from another's. When it was counted once, a handover near a
slip that lasted until a scan, to a scorer who found every plot much taller, spoiled up to 4 of 400
walks, against up to 2 with no handover.
