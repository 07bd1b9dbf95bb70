# Reviews

## 2027-01-09, at af51998

All of this was run against the built program.

**Tried, and found right:** odd numbers, times, datagrams, query lines and network files. `AREA`
(400 boxes), `TOTAL` and `SERIES` against `GRID`, on an odd grid with snow and gaps. 27 kills while a
gauge sent every report twice. Data files cut short or missing, and a second server on one folder.
Reports beside 60 long `AREA` queries, and beside floods of `SERIES` and `LINKS`. The heaviest map
that I could make (20,000 links of up to 100 km, 250 m cells, 50 km of reach) took under two minutes.
**Not tried:** maps expiring, which takes a day, and an archive of over 3,456 maps.

### Bug: modelers who fetch totals make the server lose punctual reports

**Input.** The grid of test/largest.py (800 by 1,250 cells), with 20,000 links placed as it places
them, `settle_seconds` 300, and the default period and grace.
1. Publish eleven periods in which every link reads -50 at 8 °C. To save waiting, send them with
   `grace_seconds` 3600, and then restart with 30.
2. Two seconds before a period ends, eight modelers connect. Each asks for that hour's `TOTAL` 24
   times, and reads each reply before it asks again.
3. A second later, every link sends one report with the current time, spread over one second. Each
   sends it again every 5 s until it's answered.

**Right answer.** All 20,000 get `ok`. They were first sent 30 s before the period closed, and
README.md says that reports are taken for `grace_seconds` after its end. Reading shouldn't cost data,
least of all when anyone who can reach the query port may read.

**What it did.** 12,847 got `ok`, and **7,153 got `late`**. The queries took 33 s. Those links are
`silent` in the published map, which never changes, and it has 125,853 unknown cells where the earlier
maps have 69,409.

It takes fewer modelers too. These runs had one-second periods, 30 s of grace and 3,456 nearly empty
maps, so a "day" is 288 of them:

| Beside the 20,000 reports | Result |
|-|-|
| No query | All `ok` in 1.6 s |
| Four modelers, each fetching twelve daily totals, one after another | 11,945 `late` |
| One modeler, who sends 48 queries for daily totals at once | 1,617 `late` |
| Forty modelers, with one daily total each | 18,937 `late` |
| Eight modelers, with one weekly total each | All `ok` in 1.4 s |

`GRID` delays reports too. With eight modelers fetching one map after another, they took 17 s, though
none was late.

### Gaps for the owner to decide

These follow the written rules, but could hurt a user. Links are 5 km long, with `a` 0.13 and `b` 1,
and have dry levels of -50. Waits were the default number of periods.

1. **A fault becomes a storm once it rains a little.** One of four neighbors drops 20 dB, and is
   `outvoted` for five periods. Then rain takes 2 dB from all four. That link is mapped at 33.85 mm/h
   and `good`, among neighbors at 3.08. Should a link that was just outvoted stay off the map?
2. **Faults that come together are endless `good` rain.** Three links on one tower, with no other
   neighbors, all lose 10 dB: 15 mm/h for all 500 periods. Two of three neighbors lose 5 dB: 7.69 mm/h
   for all 600. One hop's two directions also confirm each other if their antennas are listed 60 m
   apart. Should rain that never varies become `doubtful`?
3. **Raised links can hide rain from each other.** Four neighbors rise by 6 dB, and ten periods later
   rain takes 6 dB (9 mm/h) from each. The map is 0.00 and `good`. Links that were first heard in
   steady rain do the same until they've settled again.
4. **A gauge that only reports when it tips is `stuck` for good,** two days after its first tip, since
   it's never `dry`. After 600 silent periods, its next tip was `stuck`, and 1 mm/h was mapped as 0.00
   and `good`. README.md doesn't tell operators that a gauge has to report zeros.
5. **A gauge's rain can be dropped.** Reports of 0.003 mm (1 mm/h, every 10 s) each round to 0, so it
   stays `dry`. A report of 0 and then one of 0.2 mm 3 s later get `ok` and `repeat`, and it's `dry`
   too. The sender can't tell that `repeat` from one for a report that was counted.
6. **A link can be off the map for good, in ways that "Stuck links" doesn't list.** One with no
   neighbor that's knocked by 10 dB was still `unwitnessed` 500 periods later. One that's knocked as
   its only neighbor is added blocks that neighbor too: after 900 dry periods they were `unwitnessed`
   and `settling`. As README.md warns, a link that keeps coming back kept three new neighbors
   `settling` for all 600 periods.
7. **Rain that isn't believed reads as `good` and dry.** A 20 dB shower on one of four links leaves
   its cells at 0.00, from its neighbors. So does a 1.4 dB loss (2 mm/h) on all four, with no gauge.
8. **One false tip maps drift.** A link that's 2 dB down, among neighbors that are 0.2 dB down, goes
   from `outvoted` to 3.08 mm/h and `good`.

I also saw light rain become a dry level in one of the ways that the owner has already accepted.

## 2027-01-09, at 166b43b

**No new bug.** The code hasn't changed since the review above, so its bug and gaps still stand.

All of this was run against the built program. The large archives were filled beforehand by an
uncommitted copy, which differs only in taking the time from the reports.

**Tried, and found right:**
- **Expiry.** With `keep_days` 1, just the maps over a day older than the latest went, from 18,000
  maps while new ones were published, and from 400 wet maps of a million cells through six kills. The
  rest read as before.
- **A year of maps** (105,120, of 800 by 4 cells). `SERIES`, `AREA` and `TOTAL` agreed on a cell, and
  each took under 6 s. Sixteen links' reports were answered within 0.03 s beside dozens of such
  queries. On a million wet cells, a day's `TOTAL` took 22 s and its `AREA` 11 s.
- **Upgrades.** Data from 16a7763, 220d92a and f0b0f91, each killed with reports still unpublished,
  gave the same answers, and those reports were then published.
- **Failing writes.** Reports got `down`, the server recovered by itself, and the periods with no
  reports were unknown.
- **Steady load.** 20,000 links with 64-byte names, from a 12 MB file, reported every 5 s for three
  minutes while maps were published. All 740,000 reports got `ok`. A flood of refused `AREA` queries
  held up no report either.
- **Known answers.** Even rain on 300 crossing links was mapped exactly. Four links with different
  rates each kept their mean along their paths.
- Reports over IPv6, clients that close their sending side, the demo, and README.md's `openssl` recipe.

**Not tried:** a disk that's really full, a step in the clock, and a server that's short of memory.

### More gaps for the owner to decide

These also follow the written rules, or are the store's or the listener's own ways. The worst is
first. In 9 to 12, periods were one second long, waits were the default number of periods, and times
are given as if periods were five minutes. The copy, with real five-minute periods and their faster
drift, showed 9 to 11 too.

9. **With no gauge, widespread rain that builds slowly is mostly lost, and the map says `good`.** Take
   200 links of 1.5 to 14 km in a 50 km square, with `a` 0.13 and `b` 1 and no noise. Rain on all of
   them rises evenly from 0 to 4 mm/h over twelve hours. The long links fade first, are outvoted, and
   are distrusted before the shorter ones fade, so they never confirm each other. The mean over the
   middle 40 km was 0.115 and `good` at 2 mm/h, and 1.615 at 4 mm/h, when 97 links were `settling`.
   **The maps had 20% of the rain.** They had 97% if 4 mm/h began at once, and 99% with one gauge.
   Four links of 10, 7, 5 and 3.5 km mapped none of it, and then stayed `unknown` through two hours of
   20 mm/h, though each had lost 9 to 26 dB. Should a distrusted link be trusted again once most of its
   neighbors have faded too?
10. **Radios that report whole decibels may never get a dry level.** Four links read -50 with 0.4 dB of
    noise, once a period and rounded, so each report was -49, -50 or -51. After a dry day all were
    `settling`, and the map was unknown throughout (for a week, in the copy). README.md doesn't say
    that a link's levels have to stay within `fade_db` of each other for the whole wait.
11. **One night of strong signal becomes endless rain.** Four 5 km links all rise by 2 dB for just
    under seven hours, and then return to normal. They were `wet` at 3.08 mm/h and `good` for all 150
    periods that followed. "Stuck links" has the cure, but not this cause, in which nothing is broken.
12. **A link that reads dry in a storm is believed.** A radio that's frozen at its dry level, among
    three neighbors at 20 mm/h, put a 10 km strip of 0.00 and `good` through the storm. In 10 mm/h, a
    200 m link that reports whole decibels made its cell 0.00 when it read no loss. When it read 1 dB,
    its cell was 49.68, and most of a 10 km link through it fell to 5.50.
13. **One damaged bit in an old map stops all new maps.** I flipped one in an archive file. The server
    started as usual, and about 17 maps later it stopped publishing, which a restart didn't cure. It
    answered `ok` to 90,000 more reports, and went on giving the last map as the latest. Only the log
    says why. README.md says nothing of backups, or of how to recover.
14. **Queries at the edge of `keep_days` are uneven.** If a map expires during a `TOTAL`, the southern
    rows count it and the northern ones don't: one reply had 17,243 known periods in 1,987 cells and
    17,242 in 7,887, all `partial`. If it expires during its own `GRID`, the connection is reset after
    `OK 1000000` and some of the lines.
15. **`ERR full` can come with far fewer than 64 clients.** Of 20 modelers who connected at once and
    asked for a year of one cell's `AREA`, seven got it, because the listener was overloaded. README.md
    gives only the limit of 64.
