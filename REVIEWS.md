# Reviews

## 2027-01-09, at af51998

All of this was run against the built program.

**Tried, and found right:** odd numbers, times, datagrams, query lines and network files. `AREA`
(400 boxes), `TOTAL` and `SERIES` against `GRID`, on an odd grid with snow and gaps. 27 kills while a
gauge sent every report twice. Data files cut short or missing, and a second server on one folder.
Reports beside 60 long `AREA` queries, and beside floods of `SERIES` and `LINKS`. The heaviest map
that I could make (20,000 links of up to 100 km, 250 m cells, 50 km of reach) took under two minutes.
**Not tried:** maps expiring, which takes a day, and an archive of over 3,456 maps.

### Bug: modelers who fetch totals make the server lose punctual reports

**Input.** The grid of test/largest.py (800 by 1,250 cells), with 20,000 links placed as it places
them, `settle_seconds` 300, and the default period and grace.
1. Publish eleven periods in which every link reads -50 at 8 °C. To save waiting, send them with
   `grace_seconds` 3600, and then restart with 30.
2. Two seconds before a period ends, eight modelers connect. Each asks for that hour's `TOTAL` 24
   times, and reads each reply before it asks again.
3. A second later, every link sends one report with the current time, spread over one second. Each
   sends it again every 5 s until it's answered.

**Right answer.** All 20,000 get `ok`. They were first sent 30 s before the period closed, and
README.md says that reports are taken for `grace_seconds` after its end. Reading shouldn't cost data,
least of all when anyone who can reach the query port may read.

**What it did.** 12,847 got `ok`, and **7,153 got `late`**. The queries took 33 s. Those links are
`silent` in the published map, which never changes, and it has 125,853 unknown cells where the earlier
maps have 69,409.

It takes fewer modelers too. These runs had one-second periods, 30 s of grace and 3,456 nearly empty
maps, so a "day" is 288 of them:

| Beside the 20,000 reports | Result |
|-|-|
| No query | All `ok` in 1.6 s |
| Four modelers, each fetching twelve daily totals, one after another | 11,945 `late` |
| One modeler, who sends 48 queries for daily totals at once | 1,617 `late` |
| Forty modelers, with one daily total each | 18,937 `late` |
| Eight modelers, with one weekly total each | All `ok` in 1.4 s |

`GRID` delays reports too. With eight modelers fetching one map after another, they took 17 s, though
none was late.

### Gaps for the owner to decide

These follow the written rules, but could hurt a user. Links are 5 km long, with `a` 0.13 and `b` 1,
and have dry levels of -50. Waits were the default number of periods.

1. **A fault becomes a storm once it rains a little.** One of four neighbors drops 20 dB, and is
   `outvoted` for five periods. Then rain takes 2 dB from all four. That link is mapped at 33.85 mm/h
   and `good`, among neighbors at 3.08. Should a link that was just outvoted stay off the map?
2. **Faults that come together are endless `good` rain.** Three links on one tower, with no other
   neighbors, all lose 10 dB: 15 mm/h for all 500 periods. Two of three neighbors lose 5 dB: 7.69 mm/h
   for all 600. One hop's two directions also confirm each other if their antennas are listed 60 m
   apart. Should rain that never varies become `doubtful`?
3. **Raised links can hide rain from each other.** Four neighbors rise by 6 dB, and ten periods later
   rain takes 6 dB (9 mm/h) from each. The map is 0.00 and `good`. Links that were first heard in
   steady rain do the same until they've settled again.
4. **A gauge that only reports when it tips is `stuck` for good,** two days after its first tip, since
   it's never `dry`. After 600 silent periods, its next tip was `stuck`, and 1 mm/h was mapped as 0.00
   and `good`. README.md doesn't tell operators that a gauge has to report zeros.
5. **A gauge's rain can be dropped.** Reports of 0.003 mm (1 mm/h, every 10 s) each round to 0, so it
   stays `dry`. A report of 0 and then one of 0.2 mm 3 s later get `ok` and `repeat`, and it's `dry`
   too. The sender can't tell that `repeat` from one for a report that was counted.
6. **A link can be off the map for good, in ways that "Stuck links" doesn't list.** One with no
   neighbor that's knocked by 10 dB was still `unwitnessed` 500 periods later. One that's knocked as
   its only neighbor is added blocks that neighbor too: after 900 dry periods they were `unwitnessed`
   and `settling`. As README.md warns, a link that keeps coming back kept three new neighbors
   `settling` for all 600 periods.
7. **Rain that isn't believed reads as `good` and dry.** A 20 dB shower on one of four links leaves
   its cells at 0.00, from its neighbors. So does a 1.4 dB loss (2 mm/h) on all four, with no gauge.
8. **One false tip maps drift.** A link that's 2 dB down, among neighbors that are 0.2 dB down, goes
   from `outvoted` to 3.08 mm/h and `good`.

I also saw light rain become a dry level in one of the ways that the owner has already accepted.
