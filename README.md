# Rain Between the Phone Towers

Rain weakens the radio links between phone towers, so those links can measure rain where there are no gauges. This server collects their signal strengths over UDP, learns how strong each one is in dry weather, and turns the losses that nearby links share into maps and totals of rainfall. Weather modelers fetch those over TCP, as CSV. It hasn't been tried on real links yet.

## Try it

Build the server with `stet build`, and then run these commands in bash, in the project's folder. They need `openssl`.

First start a server for two links of 6 km. It would usually make a map every five minutes and take six hours to learn the links, but this one does each in a second. It will log a few notes about its new data folder.

```bash
cat > tmp/network.json <<'END'
{
  "grid": {"west": 0, "south": 0, "cell_meters": 4000, "columns": 4, "rows": 1},
  "links": [
    {"name": "south", "from": {"x": 1000, "y": 1000}, "to": {"x": 7000, "y": 1000}, "a": 0.1, "b": 1},
    {"name": "north", "from": {"x": 1000, "y": 3000}, "to": {"x": 7000, "y": 3000}, "a": 0.1, "b": 1}
  ],
  "period_seconds": 1, "grace_seconds": 5, "settle_seconds": 1
}
END
export REPORT_SECRET=$(openssl rand -hex 16)
tmp/main --network tmp/network.json --reports 127.0.0.1:7400 --queries 127.0.0.1:7401 \
  --data "$(mktemp -d)" &
sleep 2
```

Next, send signed reports as the towers would. Both links read -50 dBm in dry weather, and then both lose 3 dB. Each report gets `ok`.

```bash
hmac() { printf %s "$2" | openssl dgst -sha256 -hmac "$1" -r | cut -d' ' -f1; }
exec 3<>/dev/udp/127.0.0.1/7400
for dbm in -50 -53; do
  now=$(date -u +%FT%TZ)
  for link in south north; do
    key=$(hmac "$REPORT_SECRET" $link)
    report="$link $now $dbm 8"
    echo "$report $(hmac "$key" "$report")" >&3; head -n 1 <&3
  done
  sleep 1
done
```

Then wait for the map, ask for it, and stop the server.

```bash
sleep 7
exec 4<>/dev/tcp/127.0.0.1/7401
echo GRID >&4; head -n 6 <&4
kill $!
```

Apart from its times, the reply is this. It's raining 5 mm/h around the links, and the last cell is too far from them to be known.

```text
OK 4 2027-01-09T12:00:01Z 2027-01-09T12:00:02Z
x,y,mm_per_hour,quality
2000,2000,5.00,good
6000,2000,5.00,good
10000,2000,5.00,good
14000,2000,,unknown
```

For a larger show, `python3 demo/storm.py tmp/main` draws a made-up shower beside the map that's made of it. Those maps have 96% of the true rain, with a correlation of 0.97.

## How it decides

Time is cut into *periods*, and each period gets one map. Names such as `fade_db` are settings, which the next section lists.

A link's *dry level* is its signal in dry weather, and its *loss* is how far it's below that. It *settles*, or gets a dry level, after a *wait* in which it holds steady for six dry hours. After that, the level *drifts* slowly toward the signal in dry weather. A link has *faded* if it has lost `fade_db` or more, and is *dimmed* if it has lost at least a third of that.

Rain fades many links at once, while a fault fades one. So each link is compared with its *close neighbors*, or neighbors for short. They're the nearest eight links on other towers, and the nearest four that share one of its towers, within `neighbor_meters`. A link between the same two towers isn't one, and antennas within 50 m of each other are on one tower.

A link that keeps fading alone is *distrusted* until it recovers or settles again. A heavy fade counts extra, so that a failed radio is *distrusted early*. A distrusted link becomes *faulty* once it has stayed faded through a whole wait of dry weather without settling. A link's *voters* are the neighbors that reported, have a dry level and aren't distrusted. Those that share its towers only vote if no other can. A link is *raised* if its signal has jumped `fade_db` or more above its dry level, which would hide rain.

Rain gauges are optional. A link is *under a gauge* while one within `gauge_meters` of its middle shows rain. It's *in light rain* if more than half of its voters have then lost a tenth of `fade_db` or more.

In each period, a link's *verdict* is the first of these that applies:

| Verdict | When |
|-|-|
| `silent` | It didn't report. |
| `settling` | It has no dry level, or is distrusted. |
| `wet` | It has faded, and so have at least a third of its voters, of which it needs one. A smaller loss is `wet` too if most of its voters have such fades. |
| `unwitnessed` | It has faded, and has no voters. |
| `light` | It's in light rain, and has a loss that gives at most 5.00 mm/h. |
| `outvoted` | It has faded, or is in light rain with a larger loss than that. |
| `dry` | None of those is so. |

A raised link is `settling` in place of `wet`, `light` or `dry`, while it's in light rain or a trusted neighbor has faded.

Only `wet`, `light` and `dry` links have a rate of rain. Each rate is spread along its link's path, and the paths that cross are reconciled. A link with no rate leaves its cells to the links around it, so a shower that only one link sees is missed.

Snow can't be measured in this way, so a link is *doubtful* if it reports `snow_celsius` or less. One with no thermometer goes by the coldest of its neighbors and the links between its own two towers, and is doubtful if those have none either.

## Running it

    REPORT_SECRET=… tmp/main --network FILE --reports HOST:PORT --queries HOST:PORT --data FOLDER

Keep the secret, since the links' and gauges' keys come from it. Anyone who can reach the query port may read. The map is unknown until the links have settled.

The network file has a `grid` and up to 20,000 `links`, as in [demo/network.json](demo/network.json). Places are whole meters on a flat map, such as ETRS-TM35FIN. The grid may have a million cells of 250 m to 50 km, with at most 2,000 on a side. A link is up to 100 km long, and loses `a` × R^`b` dB per km in rain of R mm/h, plus its optional `wet_antenna_db`. It may also have an `afresh_at`, which makes it forget what it has learned, as "Stuck links" explains.

The file may list up to 1,000 gauges, as in `"gauges": [{"name": "airport", "at": {"x": 422300, "y": 7201500}}]`, and they may be outside the grid. No two links or gauges share a name. It may also have these settings:

| Setting | Default | Meaning |
|-|-|-|
| `period_seconds` | 300 | How long a period is. It has to divide an hour. |
| `grace_seconds` | 30 | How long after a period's end its reports are taken |
| `neighbor_meters` | 15000 | How far apart two neighbors' middles may be |
| `reach_meters` | 5000 | How far from a link with a rate a cell's center may be, and still be known |
| `fade_db` | 1.5 | The smallest loss that counts as a fade |
| `settle_seconds` | 21600 | How long a wait is |
| `outvoted_seconds` | 3600 | How long a link may fade alone before it's distrusted |
| `snow_celsius` | 2 | The highest temperature at which rain may be snow |
| `keep_days` | all | How long maps are kept. A million wet cells take about 7 MB. |
| `gauge_meters` | 30000 | How far from a link's middle a gauge counts, from 1 to 100000 |
| `linger_seconds` | 1800 | How long a gauge shows rain after it has measured some, from 0 to 86400 |
| `stuck_seconds` | 172800 | How long it can go on doing so before it's ignored, from 1 to 2592000 |

To change the file, restart the server. A new `grid` or `period_seconds` needs a new data folder. The server exits with 2 if the file has a mistake, and with 3 if another server is using the folder.

## Reports

A link's report is one datagram of up to 256 bytes, counting any newline: `NAME TIME DBM [CELSIUS] SIGNATURE`. Times are RFC 3339. A number may have as many decimals as fit. DBM is rounded to six places and CELSIUS to two, with ties to even, and then they have to be from -200 to 50 and from -100 to 100. A link's signal for a period is the mean of its reports. A radio that varies its power should report what it would have received at a fixed power.

The signature is an HMAC-SHA-256 of the text before it, just as that was sent. It's made under the link's own key, as in the example, and that key is all that its tower needs to hold.

A gauge sends `NAME TIME MM SIGNATURE`, under a key that's made in the same way. MM is the rain since its last report, which is rounded as CELSIUS is, and then has to be from 0 to 100. A period's amount is the sum of its reports. A gauge ought to report zeros when it doesn't rain.

The reply is `OUTCOME NAME TIME`, with the time in UTC. The outcome is `ok` once the report is on disk, `repeat` if its sender has already reported in that sixtieth of the period, `late`, `early` (over a minute ahead), or `down`. A malformed, unsigned or unknown report gets no reply. After `down` or silence, it's safe to send it again. If many links report at the same instant, raise Linux's `net.core.rmem_max`, by 1 MB for each 2,500.

## Queries

A query is one line of up to 256 bytes, and a longer one closes the connection.

| Query | Columns |
|-|-|
| `GRID [TIME]`: the period that includes TIME, or the latest | `x,y,mm_per_hour,quality` |
| `TOTAL FROM UNTIL`: each cell's total | `x,y,mm,doubtful_mm,known_periods,doubtful_periods,quality` |
| `SERIES X Y FROM UNTIL`: one cell in each period | `period,mm_per_hour,quality` |
| `AREA WEST SOUTH EAST NORTH FROM UNTIL`: a box's mean in each period | `period,mm_per_hour,cells,quality` |
| `LINKS`: each link in the latest period | `link,verdict,dbm,dry_dbm,mm_per_hour,quality` |
| `GAUGES`: each gauge in the latest period, with no `mm` if it didn't report | `gauge,state,mm` |

The reply is `OK COUNT FROM UNTIL`, the column names, and COUNT lines. Cells are named by their centers, and go row by row from the southwest. FROM and UNTIL are boundaries of periods, at most 110,000 apart. The `quality` is `unknown` (and the rain is left empty), `doubtful` (it may have been snow), `partial` (some of a total's periods or a box's cells are unknown) or `good`.

A refusal is `ERR` and a word from src/queries.stet, or `ERR full` if 64 modelers are connected. Until the first map, `SERIES` and `AREA` are unknown, and the other queries get `ERR missing`. A reply is made from the maps that were kept when it began, however slowly it's read, but a modeler who reads nothing for a minute is disconnected. Queries have a thread of their own, so a crowd of modelers only slows itself.

A box's edges are whole meters. A cell is in it if its center is, counting the west and south edges but not the east and north ones. An edge beyond the grid's gets `ERR outside`, and a box with no center gets `ERR empty`. The mean is of the rates that `GRID` gives, rounded to three decimals with ties to even. Unknown cells are left out and aren't counted as dry, so compare `cells`, which is how many were known, with the box's size. A million wet cells take about 30 ms for each period.

## How sure it is

**These rules are proved** for every input. The proofs don't rule out a crash or a delay, and they take the library that stores the data on trust.

- **No lone storms.** If every fade is between the same two towers, and no link is in light rain, no cell has rain. Whatever the gauges say, a faded link has no rate unless a neighbor has lost a tenth of `fade_db`.
- **Verdicts follow the votes.** Each link has the neighbors and gets the verdict that "How it decides" gives it, and its rate comes from its own loss.
- **Gauges only vouch.** No link has rain without a loss of its own, and if no link reported, every cell is unknown. A gauge's state follows the table in "Gauges and light rain".
- **Distrust follows its count.** An outvoted fade adds what the table in "Losing trust" says, unless the link settles in that period, and no other period adds anything. A distrusted link has no vote and no rate.
- **A raised link stays off the map beside rain,** which means in light rain or while a trusted neighbor has faded.
- **No learning where the links or gauges show rain.** A dry level stands still while its link or a neighbor is `wet` or `light`, while it's under a gauge, and in the other periods that "Dry levels" lists. That section also lists the rain that isn't seen.
- **Dry weather is learned.** Suppose that some of a link's neighbors report, that those are all `dry` and not dimmed, and that it's in none of those periods. Then its dry level follows slow drift, and it settles if it holds steady for a whole wait.
- **A faulty link holds nobody up.** The others learn just what they would if it were silent.
- **Unknown stays unknown.** A cell is known exactly if a link with a rate is within reach. A total or a box's mean is unknown exactly if all of its parts are.
- **Snow is doubtful.** A known cell is doubtful exactly if a doubtful link that reported is within reach. A total or a mean is doubtful exactly if one of its parts is.
- **A box's mean is fair.** It takes each of the box's known cells once, and lies between their lowest and highest rates.
- **Reports count once.** A report for a period that's still open is added once, unless it's a repeat, and stays until that period is published.
- **A link starts afresh once,** forgetting what it has learned, when you ask it to. That request is marked as used in the same change that saves the map.
- **Maps are kept.** A map is saved as it was drawn, is never altered, and is only removed once it's older than `keep_days`.
- **The secret stays in.** It's only read to check its size and to check signatures, and only a report that passes is saved or answered.

**These are checked as it runs.** No cell's rate is negative, periods are published in order, and no `wet` or `light` link is saved with a changed dry level.

**Everything else is only tested,** including these parts of the rules above:

- How much rain there is. That covers turning a loss into a rate, reconciling paths, the sums in totals, and that a wet link's rain reaches the map at all.
- A new network's first dry levels, and learning with no neighbors.
- What restarts a wait, and that nothing but recovering or settling clears a count toward being distrusted or faulty.
- Reading the network file, reports and queries, and the signature check itself.
- Which period a report is in, when that closes, and that `ok` is sent just when the report was saved.
- Picking a reply's cells and maps, printing its numbers, and whether it's `good` or `partial`.
- That nothing is lost in a restart or a crash, and that the secret stays out of the log and the disk.
- That maps are published and reports are answered, whatever modelers ask.

## Known limits

- A damaged file of maps can stop publishing, while reports still get `ok`. Only the log says so, and it takes a backup to cure.
- Radios that report whole decibels may never settle at the default `fade_db`.
- A gauge's 0.003 mm counts as 0, and its second report in one sixtieth of a period isn't counted.
- A radio that's frozen at its dry level is believed in a storm.
- A night of strong signal on several neighbors, or a knock to a link that has no neighbor, needs `afresh_at`.

The rest of this page has the finer rules, and the weather and faults that can mislead them. NOTES.md has a few more.

## Dry levels

A dry level drifts by up to 0.06 dB an hour. A lasting jump of `fade_db` or more, as from a knocked antenna, has to settle again. Until a link has a dry level, its fade is measured from its *peak*, which is its strongest signal so far, and which sinks at that same pace. A raised link stays raised until it settles, or until it reports less while it's neither in light rain nor beside a trusted neighbor's fade.

A link is *held* in the periods below, which means that its dry level stands, its peak doesn't sink, and its wait doesn't advance:

- It or a neighbor is `wet` or `light`, or would be if it weren't raised.
- It's under a gauge.
- A trusted neighbor has faded.
- A third of its neighbors that reported have faded, from a dry level or a peak.
- It has faded, and more than half of its neighbors are dimmed. Light rain can do that to a long link among short ones.
- It's a neighbor of such a link, and that one isn't faulty.

If more than half of its neighbors are dimmed but none of that is so, its level can drift, and only its wait is paused. So a knocked antenna among neighbors that are dimmed for good never settles. These fractions count distrusted neighbors but not faulty ones, and only count those on its own towers if there are no others. Only neighbors that have dry levels count toward the half.

**This rain can still reach a dry level,** unless the link is under a gauge or has a `light` neighbor:

- Rain that fades a link and dims no more than half of its neighbors, which looks like a knocked antenna.
- Drizzle that fades no link, which reads as dry, so that dry levels drift down.
- Light rain whose only fade is on a link that's silent or faulty, or that's first heard in that rain. The neighbors drift, and once they're no longer dimmed, that link can settle in the rain.
- Rain beyond the neighbors of a link that's distrusted early. Without that link's vote, a loss beside it may not be `wet`, and the links beyond can then drift.
- Light rain that begins before the first dry levels, and fades under a third of a link's neighbors.
- Steady rain on a link that has no dry level and no neighbor that reports, once its peak has sunk to within `fade_db` of it.
- Rain that never varies from when a link and its neighbors are first heard, or start afresh. Their levels are learned again once it's over.

## Losing trust

A link is distrusted once its outvoted fades add up to `outvoted_seconds`. What a period adds to that count depends on the rate that the link's loss would give:

| Rate | Counts as |
|-|-|
| At most 5.00 mm/h, while more than half of its neighbors are dimmed | Nothing, and clears nothing |
| Over 20.00 mm/h | Four periods |
| Any other | One period |

The count is cleared when the link is `wet`, isn't faded or settles. By default, a failed radio is thus off the map after three periods, and so is a heavy shower that stays on one link for that long. In case it's a shower, a link that's distrusted early in this way goes on holding its neighbors, for as long as it would have been trusted if no period counted as four. That's only tested.

A distrusted link is faulty once `settle_seconds` of its faded periods have counted toward its wait, added up over any restarts of that wait. It then no longer shows light rain to its neighbors, but it can still settle. **These broken links never become faulty,** and can hold their neighbors until they're repaired or taken out of the network file:

- One that keeps coming back, which clears its counts.
- One whose wait doesn't advance, as when most of its neighbors are dimmed, or when two break together and are each a third or more of the other's neighbors.
- One that's never distrusted, because it has no dry level or no voters.

**With no gauge, this slow rain is lost:**

- All that falls before enough links have faded. Until then the faded ones are `outvoted`, and the rest read as dry and `good`.
- What the dry levels took in by drifting before the first fade. Rain whose loss grows no faster than drift is never seen.
- Rain that fades a link for `outvoted_seconds` while no more than half of its neighbors are dimmed. That happens if they're under a third of its length, or in very slow rain even if they're longer.
- Rain that's over 5.00 mm/h on a link for `outvoted_seconds` before a third of its voters have faded, as when they're very short.

In the last two the link is distrusted, and misses the storm that follows. If that happens to one link after another, the storm is `unknown`.

**These faults can be mapped as rain,** once a third of the link's voters have faded:

- One that begins during rain, or that rain reaches before the link is distrusted.
- One of 5.00 mm/h or less among dimmed neighbors, however long it has lasted.
- One that keeps coming back.
- One that had no voters, since `unwitnessed` periods don't count.
- Faults on several neighbors at once, which confirm one another with no rain at all.

A loss that's too small to be a fade is also added to any rain, until the dry level has drifted to it. And raised links can hide rain that fades none of their trusted neighbors, as when those are all raised too.

## Gauges and light rain

The loss from 1 mm/h is so small that it could be drift, and the links alone read it as dry. Such rain is widespread, so even a distant gauge can tell the two apart. The links still do the measuring. A gauge shows rain only while it's `raining`, whatever other gauges say, and a `light` period adds nothing toward distrust.

A gauge's *spell* starts when it's `raining`, and ends when it's `dry`. Rain also starts a new spell if it comes more than `linger_seconds` plus `settle_seconds` after that gauge's last. These times are between the starts of periods.

| State | When |
|-|-|
| `raining` | It measured rain in this period, or at most `linger_seconds` earlier, even if it's silent now. |
| `stuck` | It would be `raining`, but its spell began `stuck_seconds` or more ago. |
| `dry` | It's neither of those, and it reported. |
| `silent` | It's neither of those, and it didn't. |

**Gauges can mislead:**

- A false reading or a distant shower can map drift as light rain, up to 5 mm/h. If a link has only one voter, a fault in that one is enough to turn the link's own noise into a little rain.
- Light rain is missed where no gauge is `raining`, as before the first drop is measured or once a gauge is `stuck`. It then reads as dry and `good`, and can pull dry levels down.
- A gauge that never reports zeros is never `dry`. Two days of showers that are under six and a half hours apart then make it `stuck`, and `GAUGES` can't tell it from one that has failed.
- A broken gauge that's `dry` now and then, or that leaves such gaps, never becomes `stuck`. Watch `GAUGES`, and take it out of the network file.

## Stuck links

Some faults look just like rain that never ends, so the server holds those links for good. Only you can tell them apart, by looking at `LINKS` when you know that it's dry:

| What `LINKS` keeps showing | The likely cause | Start these afresh |
|-|-|-|
| Several new neighbors are `settling` with no `dry_dbm`, though `dbm` has been steady for far longer than a wait. | They once read too strong, as from test reports. | All of them |
| Several neighbors are `wet` at a rate that hardly changes. | Their power was turned down together, they settled in a night of strong signal, or they drifted while a broken link held them. | The wet ones |
| A link is `settling` at a steady `dbm`, and most of its neighbors are dimmed. | Its antenna was knocked, and they're dimmed for good. | That link and the dimmed ones |
| A link with no neighbor is `unwitnessed`. | Its antenna was knocked. | That link |

To *start a link afresh*, give it a time in the network file, as in `"afresh_at": "2027-05-04T09:00:00Z"`, and restart. In the first period still to be published that begins at or after that time, the link forgets all that it has learned, even if it's silent. Its key, its acknowledged reports and the published maps stay as they are. That happens once, so the time can stay in the file. To do it again, change the time.

**Do this in dry weather,** with `settle_seconds` more of it ahead, since links that start afresh together in steady rain can learn that rain. Don't do it to a link that's still broken, which would then have no dry level, and so could never become faulty. Its neighbors may take two waits to settle, since it has to become faulty first.
