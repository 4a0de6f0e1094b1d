# Trial Plot Scoring Walk

An HTTP service that leads a scorer through a field of coded plots, and notices when the answers
seem to have slipped by a plot or a row.

A breeder uploads a trial and assigns a walk to a scorer. The service names one plot at a time, up
one row and down the next, and compares the recent answers with the breeder's empty plots and
earlier measurements, along the route and along shifted and reversed versions of it. When another
alignment fits better, it asks for a stake scan and up to three repeat ratings. It then moves the
scores that it's sure of, has the doubtful and the skipped plots rated again, and goes on. The
breeder gets the corrected table, and a history with every original entry.

## Running it

    stet build
    tmp/main

It listens on 127.0.0.1:8080 and keeps its data in data/. `HOST`, `PORT` and `DATA` change those.
This example needs curl and python3:

```sh
url=127.0.0.1:8080
field() { python3 -c "import json, sys; print(json.load(sys.stdin)['$1'])"; }
ann=$(curl -s $url/join --json '{"name":"ann","password":"a long password"}' | field token)
sam=$(curl -s $url/join --json '{"name":"sam","password":"a long password"}' | field token)
breeder() { curl -s -w '\n' -H "Authorization: Bearer $ann" "$url$@"; }
scorer() { curl -s -w '\n' -H "Authorization: Bearer $sam" "$url$@"; }

trial=$(breeder /trials --json @samples/small-trial.json | field id)
walk=$(breeder /trials/$trial/walks --json '{"scorer":"sam"}' | field id)

scorer /assignments/$walk
scorer /assignments/$walk/scans --json '{"step":1,"stake":"S101"}'
scorer /assignments/$walk/ratings --json '{"step":2,"values":{"height":82,"health":7}}'
scorer /assignments/$walk/ratings --json '{"step":3,"reasons":{"height":"empty","health":"empty"}}'

breeder /walks/$walk/table
breeder /walks/$walk/history
```

## The API

`POST /join` and `POST /login` take a `name` and a `password`, and return the bearer `token` that
the other routes need. `POST /logout` ends it. A list has `items`, and a `next` to pass as `?from=`.

| A breeder's route | |
|-|-|
| `POST /trials` | Adds a trial, like [samples/small-trial.json](samples/small-trial.json) |
| `GET /trials`, `GET /trials/:id` | Lists their trials, or returns one |
| `POST /trials/:id/walks` | Assigns a walk to the member named in `scorer` |
| `GET /trials/:id/walks` | Lists a trial's walks |
| `GET /walks/:id/table` | The plots in the route's order, each with a cell for each trait |
| `GET /walks/:id/history` | Every entry and what became of it, and every scan and decision |
| `POST /walks/:id/close` | Ends a walk early |

A trial has up to 12 `traits`, and up to 5,000 plots in `rows`, each listed from column 1. A plot
has a `code`, and may have a `stake` (its barcode, if that isn't the code), a `variety`,
`"empty": true` and `earlier` measurements by trait. Those can be on any scale that rises with the
trait's own. Numbers have at most two decimal places.

| A scorer's route | |
|-|-|
| `GET /assignments` | Lists their walks |
| `GET /assignments/:id` | The current prompt |
| `POST /assignments/:id/scans` | Sends a `stake`, or `"stake_missing": true` |
| `POST /assignments/:id/ratings` | Sends each trait in `values` or in `reasons` |
| `POST /assignments/:id/checks` | Asks for a check, as when they've lost count or before a break |

Each answer carries the prompt's `step`, and returns the next prompt. An answer to any other step
gets 409 `wrong_step`. A prompt's `task` is one of these:

- `find`: go to its `plot`, and scan the stake. Another stake gets a 409 that says where it is.
- `rate`: rate its `traits` for its `plot`.
- `scan`: scan the stake of the plot that was rated last, whichever that is.
- `done`: the walk is over.

A cell is `{"value": 82.00}` or `{"reason": "dead"}`. A scorer's reasons are `empty`, `dead`,
`damaged` and `unreachable`. The service adds `unconfirmed`, for a plot whose rating is waiting for
the next scan, and `not_scored`.

In the history, a `rated` event has its entry's `outcome` as of now: `pending`, `kept`, `moved`,
`superseded` if its plot already had an accepted entry, such as a repeat, or `set_aside` if its plot
isn't known. A `settled` event lists the entries that its check decided, each under that same
outcome. Its `slip` is the one that the check acted on, even if every entry that it would have moved
was superseded.

## What's proved

- An entry counts for a plot other than the one that was named only if the first scan after it
  found the scorer at the wrong plot, and one slip explains both that scan and the move. Which plot
  each slip leads to, and which plot has a barcode, are only tested.
- No entry counts for two plots, and no later entry or scan replaces a plot's accepted entry.
- No route changes or removes anything in a walk's stored history. Replaying it is only tested.
- The table has a line for each plot of the route, with a cell for each trait. A cell has the
  accepted entry's value if the plot is planted and the entry has one, and otherwise a reason. Which
  reason it gives, and that the route visits each plot once, are only tested.
- Unless the breeder closes it, a walk isn't over until every plot has an accepted entry.
- The prompt for a given step and task is the same whatever the varieties, earlier measurements,
  empty plots and barcodes are, and it's made without any rating. That a scorer's other replies hold
  none of those is only tested. Being asked for a check does tell a scorer that something may not
  fit, and codes and the trial's name are shown as the breeder wrote them.
- An answer is only taken for the walk's current step, and a rating or a scan moves that step on.

## What's checked as it runs, or only tested

Every change is checked against rules on who may add trials, walks and history. Tests cover who may
read what, answers that race, crashes and full disks, that a walk ends within three ratings a plot,
and a whole walk of the largest trial through the built server.

Noticing a slip and finding where it began are statistical, and are only tested, with made-up fields
and scorers. **A slip that ends before the next scan is often missed,** as when a scorer skips or
doubles a plot and gets back in step at the row's end. The scan then finds nothing wrong, and only
the earlier measurements and the empty plots can show it. The table still says `complete`.

Each line below is 80 walks through 12 rows of 20 plots with two traits, where 3% of the plots are
empty. In each walk, the scorer skips or doubles one plot. src/whole_walks.tests checks the figures.

| The slip lasts until | Earlier measurements' correlation with the truth | Walks with a score on the wrong plot | Wrong plots in all | More ratings a walk |
|-|-|-:|-:|-:|
| a scan | 0.9 | 0 of 80 | 0 | 5 |
| a scan | 0.7 | 0 of 80 | 0 | 9 |
| a scan | no measurements | 0 of 80 | 0 | 29 |
| the row's end | 0.9 | 15 of 80 | 47 | 4 |
| the row's end | 0.7 | 27 of 80 | 118 | 5 |
| the row's end | no measurements | 60 of 80 | 573 | 5 |

Other made-up fields give somewhat different figures. On those, a slip that lasts until a scan has
left a score on the wrong plot in up to about one walk in a hundred.
