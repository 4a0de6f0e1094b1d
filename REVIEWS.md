# Reviews

## 2027-01-09, at cdd535c

Everything here was seen over HTTP, in the built server. Plots are P1, P2 and so on along the route,
with barcodes equal to their codes, and the examples have one trait, `height`.

### Bugs

**1. After a skip of three plots in narrow rows, scores are kept at or moved to the wrong plots.**

- Input: four rows of four plots, with no earlier measurements, and no `scan_row_ends`. The true
  heights are 80, 88, 63, 142, 100, 111, 69, 61, 58, 52, 101, 120, 87, 147, 57 and 78. The scorer
  rates P1 to P4, skips three plots, and so rates P8 to P16 when P5 to P13 are named. Having run out
  of field they ask for a check, and scan P16. They make no other slip, and give true heights.
- Right answer: each plot ends with its own height. NOTES.md lists the slips that are mended by
  moving scores, and says "After any other, the plots are rated again."
- What it did: it settled the check as `reversed`, and moved entries 10 and 11. The table is
  `complete`, with 147 for P10 (truly 52, `moved_from` P11) and 87 for P11 (truly 101, `moved_from`
  P10). Those are the heights of P14 and P13.
- It also goes wrong with perfect earlier measurements. Take the same field, with both those and the
  true heights at 87, 124, 61, 98, 135, 72, 109, 146, 83, 120, 57, 94, 131, 68, 105 and 142, and skip
  three plots when P9 is named. Entries 9 to 11 are `kept`, so P9 to P11 show 94, 131 and 68 in place
  of 83, 120 and 57.
- This is well beyond README.md's one to six walks in a hundred for a slip that lasts until a scan.
  With two traits, measurements that correlate 0.9 and every stake in place, one such skip spoiled
  17 of 40 walks in rows of 2, 7 of 30 in rows of 4, and 5 of 40 in rows of 5. It spoiled none in
  rows of 3 or 15, and at most 1 of 40 with `scan_row_ends`.

**2. A member whose name is an email address can never be given a walk.**

- Input: `POST /join` with `{"name": "jo@example.com", "password": "a long password"}`, which gets
  200. Jo can log in, list assignments and add trials. A breeder then sends
  `{"scorer": "jo@example.com"}` to `POST /trials/:id/walks` or `POST /walks/:id/hand-over`.
  `jo@field` does the same.
- Right answer: 201 and 204, or else a refusal of that name at sign-up. README.md and the ticket give
  400 only for a name that isn't a member's or is the breeder's own, and NOTES.md says that any
  member may assign or hand a walk to any other.
- What it did: both get 400 `scorer: isn't a member's name`. No route renames or confirms an account,
  so Jo has to work out why, and join again under another name.

### Known gaps, for the owner to decide

README.md or NOTES.md names each of these. I tried them, and they can hurt a user.

- **`scan_row_ends` is off by default.** Without it or earlier measurements, a scorer who walked one
  row backwards and then got back in step left a wrong `complete` table in 20 of 30 walks through
  8 rows of 15, and in 26 of 30 through 25 rows of 4. With it, none did. Should it be the default?
- **A repeat that says `unreachable` displaces a good value.** P12 was rated 94, its check found no
  stake, and its repeat said `unreachable`. The table has that reason, though the other two repeats
  agreed. A second look would have left the 94. Should a repeat too?
- **A second look can replace better data.** One that gave a value for one trait and `unreachable`
  for the other took that trait's old value out of the table. And one with `stake_missing`, made at
  the wrong plot, replaced a confirmed entry. The history keeps the old ones.
- **A handover can cost 59 ratings,** as it did after 60 plots with no slip. This is the open
  question in NOTES.md.
- **Wrong join codes aren't slowed down.** One connection tried 1,000 in 0.1 s.
- **A history has no limit.** A scorer who alternated `stake_missing` with asking for a check added
  49,000 events in four minutes, which can't be removed. The service still answered.

### Tried, with no bug found

- 990 random walks through ragged fields, with slips, missing stakes, asked checks, repeated answers,
  2,159 handovers, sendings and 84 kills. The table, the history and its scorers agreed with what was
  sent, no accepted plot was asked for unless it was sent back, and every walk ended.
- Skips and doubles of one or two plots, and row slips, that last until a scan, in fields 2 to 15
  plots wide. Nearly all were mended: one walk, with reversed rows of 2, was spoiled. Walking
  backwards, and empty plots with no stakes at the field's end, spoiled none.
- Strangers and old scorers, idempotency keys, 150 races of three ratings with two handovers, paging
  during a handover, the limit of 100 walks, odd numbers, and odd text in names, codes and traits.
- 5,000 plots with 12 traits, and three second looks at every plot, the first sent one by one. At
  40,000 events an answer took under 20 ms and the history about 0.4 s, and a restart kept them all.

I didn't try damaged data files, a full disk, or data from an older build.

## 2027-01-09, a second review, at 212a322

The code is the same, so both bugs above are still open. This review looked where that one didn't,
also over HTTP, and names plots in the same way.

### Bugs

**3. One mistyped value blinds the checks: repeats that plainly disagree pass, and a slip is kept.**

- Input: two rows of six plots, with `scan_row_ends`, and `height` from 0 to 1000. The true heights
  and the earlier measurements are both 87, 124, 61, 98, 135, 72, 109, 146, 83, 120, 57 and 94. The
  scorer types 870 for P1. When P7 is named they rate P6 again, and stay one plot behind. So the
  last check finds them at P11, whose stake is the only one missing. It has P12, P11 and P10
  repeated, and they give 94, 57 and 120, where they had entered 57, 120 and 83.
- Right answer: P7 to P9 are rated again, and end with 109, 146 and 83. NOTES.md says "Unless those
  repeats agree, with none that clearly doesn't, all of the waiting plots are rated again." Each
  repeat is off by 37 or more, and one by half. With 87 for P1, every plot does end up right.
- What it did: it `kept` entries 7 to 9. The table is `complete`, with 72, 109 and 146 for P7 to P9.
  The same happens with no earlier measurements. The breeder can spot the 870 and send P1 back, but
  that doesn't mend the other three.
- It needs no missing stake. Take two rows of 12 without `scan_row_ends`, with those heights and
  then 131, 68, 105, 142, 76, 113, 150, 65, 102, 139, 80 and 117, and perfect measurements. The
  scorer is one plot behind from P3 until the turn. With 87 for P1 that's mended. With 870, no plot
  is rated again, and P3 to P12 each show the height of the plot before.
- These are walks with a score on the wrong plot, in four rows of 15 or 20, after one doubled plot.
  The typo is one height near the start, multiplied by ten. Measurements correlate 0.9.

  | The slip lasts until | Traits | Measurements | No typo | One typo |
  |-|-:|-|-:|-:|
  | the first row's end, with `scan_row_ends`, and no stake there | 1 | yes | 1 of 80 | 79 of 80 |
  | the same | 2 | no | 1 of 80 | 25 of 80 |
  | the third row's end, without `scan_row_ends` | 1 | yes | 10 of 60 | 60 of 60 |
  | the same | 2 | yes | 0 of 60 | 7 of 60 |

  A wild earlier measurement does the like. With -999 for "not measured" on one plot in twenty, the
  last line was 51 of 60. A slip that lasted until a scan with a stake was still put right after a
  typo, but with one trait it cost 53 more ratings in place of 6.

### Known gaps, for the owner to decide

- **Repeats in place of a scan pass a slip far more often than README.md's "one walk in ten".** I
  tried the table's first line with no typo and no measurements, in the first row and the third.
  With one trait, 17 and 22 of 80 walks were spoiled. With two traits that are 0 on four plots in
  five, as a disease score may be, it was 30 and 27. With two that rise steeply along the row, it
  was 53 and 20. Should a missing stake at a row's end have its row rated again?
- **`scan_row_ends` can't show a slip that ends inside its row.** A skip and then a double, 3 to 11
  plots apart in rows of 15, spoiled 17 of 40 walks with it and 31 without it, when there were no
  measurements. With them it was 1 and 2.
- **An uneven field costs a faultless scorer many repeats.** In 12 rows of 20 with `scan_row_ends`,
  two traits and no measurements, mostly-zero marks brought 28 more ratings a walk, and strips of
  taller plants 35. An even field brought none, and the tables were right.

### Tried, with no bug found

- Older data: 500 walks from each of d973160, ffd7476, 4f921e1 and e9375d3, stopped at random steps
  and killed. This build gave the same prompts, tables and histories, apart from its newer fields,
  and finished them, some after a handover. Those builds then refuse the data, and say why.
- Each data file removed, emptied, cut short and with a bit flipped, and two servers on one folder.
  It served the same history or refused to start, with one exception: a journal that's cut short
  after a kill loses its end, and only the log says so. That's the store's way.
- A full disk, by a limit on file size. Answers got 507, reads went on, and after a restart the walk
  ended with the right table.
- 24 of the largest uploads, tables or sendings at once, in 256 MB to 1 GB of memory. Some got 500,
  503 or 507, and the server stayed up.
- Slips that last until a scan, in a single row, a single column, sloping fields, fields with many
  dead or unreachable plots, and with measurements for only some plots. Also skipping two rows,
  stepping over every empty plot, and scanning a neighbor's stake. None spoiled a walk, and two
  skips close together spoiled 1 of 160.
- The limit of 1,000 trials, paging through as many, odd cursors, misspelled and doubled fields, and
  names that are long or in another case.
