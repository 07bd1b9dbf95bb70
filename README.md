# Rain Between the Phone Towers

Rain weakens the radio links between phone towers. This server collects the links' signal strengths over UDP, learns each one's dry level, and turns the fading that neighbors share into grids and totals of rainfall, which modelers fetch over TCP as CSV. Rain gauges, if there are any, let it map lighter rain too.

    stet build
    python3 demo/storm.py tmp/main    # draws a made-up shower beside the map that's made of it

## Running it

    export REPORT_SECRET=$(openssl rand -hex 16)
    tmp/main --network demo/network.json --reports 127.0.0.1:7400 --queries 127.0.0.1:7401 --data data

Keep the secret, since the links' and gauges' keys come from it. Anyone who can reach the query port may read. The map is unknown until the links have had six hours of dry weather.

The network file has a `grid` and up to 20,000 `links`, as in [demo/network.json](demo/network.json). Places are whole meters on a flat map, such as ETRS-TM35FIN. The grid may have a million cells of 250 m to 50 km, with at most 2,000 on a side. A link is up to 100 km long, and loses `a` × R^`b` dB per km in rain of R mm/h, plus its optional `wet_antenna_db`. It may have an `afresh_at`, which "Stuck links" explains. The file may also list `gauges`, which "Gauges and light rain" explains, and set these:

| Setting | Default | Meaning |
|-|-|-|
| `period_seconds` | 300 | Each period gets one map. It has to divide an hour. |
| `grace_seconds` | 30 | How long after a period's end its reports are taken |
| `neighbor_meters` | 15000 | How far apart two neighbors' middles may be |
| `reach_meters` | 5000 | A cell whose center is further from every usable link is unknown. |
| `fade_db` | 1.5 | The smallest loss that counts as a fade |
| `settle_seconds` | 21600 | How long a signal has to hold steady to become a dry level |
| `outvoted_seconds` | 3600 | How long a link may fade alone before it's distrusted, counted as in "Losing trust" |
| `snow_celsius` | 2 | At or below this, a result is doubtful. |
| `keep_days` | all | How long maps are kept. A million cells that are all wet take about 7 MB. |
| `gauge_meters` | 30000 | How far from a link's middle a gauge can vouch for it, from 1 to 100000 |
| `linger_seconds` | 1800 | How long a gauge is `raining` after it has measured rain, from 0 to 86400 |
| `stuck_seconds` | 172800 | How long a spell of that can last before it's `stuck`, from 1 to 2592000 |

To change the links, gauges or settings, restart. A new `grid` or `period_seconds` needs a new data folder.

## Dry levels

A link gets a dry level by holding steady for `settle_seconds` of dry weather. The level then follows slow drift, and a lasting jump, as from a knocked antenna, has to settle again. Rain that's judged `wet` or `light` freezes the levels around it, as does a raining gauge. Until a link has a dry level, its fade is measured from its *peak*, which is its strongest signal so far. The peak sinks by 0.06 dB an hour, but not while the neighbors show rain.

Lighter rain may fade a long link and only *dim* its short neighbors, which is to take a third of `fade_db` or more from them. While more than half of a link's neighbors are dimmed, its wait for a first or a new dry level is paused. That counts the neighbors that can vote on it, and distrusted ones that aren't faulty. If it's also `fade_db` or more below its own dry level or peak, and isn't faulty itself, its close neighbors' dry levels and waits stand still too.

So **a knocked antenna has to wait** while most of its neighbors are dimmed, or while it's a close neighbor of another link that has faded among dimmed ones. So do two that are each a third or more of the other's neighbors. The wait has no limit. If they're dimmed for good, realign the antenna or start its link afresh.

A distrusted link is *faulty* once `settle_seconds` of its faded periods have counted toward its wait, added up over any restarts of that wait. The other links then learn just as if it were silent, so **a faulty link no longer shows light rain**. It's still `settling`, and can still settle. Once it's trusted again, its count returns to zero.

**These broken links don't become faulty, and can still hold their neighbors up** until they're repaired or taken out of the network file:
- One that keeps coming back, since any period in which it's `wet` or isn't faded clears its count.
- One whose wait doesn't advance, as when most of its neighbors are already dimmed, or when two break together and are each a third or more of the other's neighbors.
- One that's never distrusted, because it has no dry level or no neighbor can vote on it.

A link becomes *raised* when its level for a period is `fade_db` or more above its dry level, as when its antenna is realigned. Its old level would hide rain, so while a trusted close neighbor has faded or it's in light rain, it's `settling` in place of `dry`, `light` or `wet`, and leaves its cells to its neighbors. It stays raised until its new level has settled, or until it reports less than that while neither is so. It votes and learns as usual, and a spell of strong signal in dry weather is mapped as dry.

**This rain can still reach a dry level,** unless the link is under a gauge or has a `light` close neighbor:
- Rain that fades a link and dims no more than half of its neighbors, which looks like a knocked antenna.
- Drizzle that fades no link by `fade_db`, which reads as dry and pulls dry levels down by up to 0.06 dB an hour.
- Light rain whose only fade is on a link that's silent or faulty, or that's first heard in that rain. The neighbors drift as in drizzle, and once they're no longer dimmed, that link can settle in the rain.
- Rain beyond the close neighbors of a link that's distrusted early. Without that link's vote, a small loss beside it may be `dry` and not `wet`, and the links beyond that one then drift as in drizzle.
- Light rain that begins before the first dry levels, and fades under a third of a link's neighbors. A link with no dry level doesn't count as dimmed.
- Steady rain on a link that has no dry level and no neighbor that reports, once its peak has sunk to within `fade_db` of it.
- Rain that never varies from when a link and its neighbors are first heard, or start afresh. Their levels are learned again once it's over.

## Losing trust

A link that has faded alone is `outvoted`, and has no rate. Once such periods add up to `outvoted_seconds`, it's *distrusted*: it has no vote, and is `settling` even in a storm, until it's no longer faded or its new level has settled. What a period adds to that count depends on the rate that the link's loss would give:

| Rate | Counts as |
|-|-|
| At most 5.00 mm/h, while more than half of its neighbors are dimmed, counted as for its wait | Nothing, and clears nothing |
| Over 20.00 mm/h | Four periods |
| Any other | One period |

So rain that builds slowly is mapped once it has faded enough links to confirm one another. And by default a failed radio is off the map after three periods, as is a heavy shower that stays on one link for that long. In case it's a shower, such a link goes on holding its close neighbors' dry levels and waits, for as long as it would have been trusted if no period counted as four.

**With no gauge, this slow rain is still lost:**
- All that falls before enough links have faded. Until then the faded ones are `outvoted`, and the rest read as dry and `good`.
- What the dry levels took in before the first fade, at up to 0.06 dB an hour, which is missing from the rates afterward. Rain whose loss grows no faster than that is never seen.
- Rain that fades a link for `outvoted_seconds` while no more than half of its neighbors are dimmed. That happens if they're under a third of its length, or in very slow rain even if they're longer, since drift takes more of a small loss.
- Rain that's over 5.00 mm/h on a link for `outvoted_seconds` before a third of its voters have faded, as when they're very short.

In the last two the link is distrusted, and misses the storm that follows. If that happens to one link after another, the storm is `unknown`.

**These faults can still be mapped as rain,** once a third of the link's voters have faded:
- One that begins during rain, which is added to that rain for as long as the link is `wet`.
- One that rain reaches before the link is distrusted. By default that's within three periods for a fault of over 20.00 mm/h, and within an hour for a smaller one.
- One of 5.00 mm/h or less among dimmed neighbors, however long it has lasted.
- One that keeps coming back, since a period in which the link is `wet` or isn't faded clears its count.
- One that no neighbor could vote on, since `unwitnessed` periods don't count.
- Faults on several neighbors at once, which confirm one another with no rain at all.

A loss that's too small to be a fade is also added to any rain, until the dry level has drifted to it.

## Gauges and light rain

The loss from 1 mm/h is so small that it could be drift, and the links alone read it as dry. Such rain is widespread, so even a distant gauge can tell the two apart. A gauge only vouches for rain. The links still measure it, and a gauge never puts rain on the map or makes a cell known by itself.

The network file may list up to 1,000, as in `"gauges": [{"name": "airport", "at": {"x": 422300, "y": 7201500}}]`. One may be outside the grid. Names follow the links' rules, and no two links or gauges share one. In each period a gauge is:

| State | When |
|-|-|
| `raining` | It measured rain in that period, or in one that began at most `linger_seconds` earlier, even if it's silent now. |
| `stuck` | It would be `raining`, but the period begins `stuck_seconds` or more after the first one of its spell. A spell starts when it's `raining`, and ends when it's `dry`. Rain also starts a new one if its period begins more than `linger_seconds` plus `settle_seconds` after the last in which that gauge measured any. |
| `dry` | Neither of those, and it reported. |
| `silent` | Neither of those, and it didn't. |

That goes by its name, and survives restarts. Only a `raining` gauge changes anything for a link.

**A gauge ought to report zeros when it doesn't rain.** One that only reports its tips is never `dry`, so only that long gap, of six and a half hours by default, ends its spell. Two days of showers that are closer together make it `stuck`, and light rain is then missed until the next such gap. Nor can `GAUGES` tell it from one that has failed, since both are `silent`.

A link is *under* a gauge that's `raining` within `gauge_meters` of its middle, whatever other gauges say. It's *in light rain* if it's under one, and more than half of the neighbors that can vote on it have lost a tenth of `fade_db` or more. If it's then below its dry level, and would be `dry` or `outvoted`, it's `light`, and its loss is converted and mapped as a wet link's is. If that gives over 5.00 mm/h, it's `outvoted` instead. A `light` period adds nothing toward distrust, and only clears that count if the link isn't faded.

**A link that's under a gauge, or has a `light` close neighbor, learns nothing.** Its dry level stands, its peak doesn't sink, and its wait pauses. So rain at a gauge also delays a new link's first dry level, a knocked antenna's new one, and a broken link's becoming faulty.

**Gauges can mislead:**
- A false tip or a distant shower at one can map drift as light rain. If a link and most of its voters are below their dry levels for any other reason, up to 5 mm/h is put down to rain. With only one voter, a fault in that one is enough to turn the link's own noise into a little rain.
- Light rain is missed where no gauge is `raining`: out of range, before the first tip, between tips that are further apart than `linger_seconds`, and once a gauge is `stuck`, even in real rain. It then reads as dry and `good`, and can pull dry levels down.
- A broken gauge that's `dry` now and then, or that leaves such a gap between its tips, never becomes `stuck`. Watch `GAUGES`, and take it out of the network file.

## Stuck links

Some faults look just like rain that never ends, so the server holds those links for good. Only you can tell them apart, by looking at `LINKS` when you know that it's dry:

| What `LINKS` keeps showing | The likely cause | Start these afresh |
|-|-|-|
| Several new neighbors are `settling` with no `dry_dbm`, though `dbm` has been steady for far longer than `settle_seconds`. | They once read too strong, as from test reports. | All of them |
| Several neighbors are `wet` at a rate that hardly changes. | Their power was turned down together, or they drifted while a broken link held them up. | The wet ones |
| A link is `settling` at a steady `dbm`, and most of its neighbors are a third of `fade_db` or more below their `dry_dbm`. | Its antenna was knocked, and they're dimmed for good. | That link and the dimmed ones |

Give each such link an RFC 3339 time in the network file, as in `"afresh_at": "2027-05-04T09:00:00Z"`, and restart. **Do this in dry weather,** with `settle_seconds` more of it ahead, since links that start afresh together in steady rain can learn that rain. Don't do it to a link that's still broken, which would then have no dry level, and so could never become faulty. Its neighbors may take twice `settle_seconds` to settle, since it has to become faulty first.

The time takes effect in the first period still to be published that begins at or after it, even if the link is silent then. The link forgets all that it has learned, and is judged from then on as a new one. It keeps its name, its key and its acknowledged reports, and published maps stay as they are. That happens once, so the time can stay in the file. To do it again, change the time. A value that isn't a time stops the start, with exit code 2.

## Reports

A report is one datagram of up to 256 bytes: `NAME TIME DBM [CELSIUS] SIGNATURE`. Times are RFC 3339. A number may have as many decimals as fit. DBM is rounded to six places and CELSIUS to two, to the nearest with ties to even, and then they have to be from -200 to 50 and from -100 to 100. A radio that varies its power should report what it would have received at a fixed power. The signature covers the text as it was sent, before any rounding. It's an HMAC-SHA-256 under the link's own key, which is all that its tower needs to hold:

    hmac() { printf %s "$2" | openssl dgst -sha256 -hmac "$1" -r | cut -d' ' -f1; }
    key=$(hmac "$REPORT_SECRET" oulu-1)
    report="oulu-1 $(date -u +%FT%TZ) -47.3 6.5"
    exec 3<>/dev/udp/127.0.0.1/7400    # in bash
    echo "$report $(hmac "$key" "$report")" >&3; head -n 1 <&3

A gauge sends `NAME TIME MM SIGNATURE`, under a key that's made in the same way. MM is the rain since its last report, which is rounded as CELSIUS is, and then has to be from 0 to 100. A period's amount is the sum of its reports. A period in which only gauges reported is published, with every cell unknown.

The reply is `OUTCOME NAME TIME`, with the time in UTC. The outcome is `ok` once it's on disk, `repeat` if the link or gauge has already reported in that sixtieth of the period, `late`, `early` (over a minute ahead), or `down`. A malformed, unsigned or unknown report gets none. After `down` or silence, it's safe to send it again. If many links report at the same instant, raise Linux's `net.core.rmem_max`, by 1 MB for each 2,500.

## Queries

    exec 4<>/dev/tcp/127.0.0.1/7401; echo LINKS >&4; head -n 5 <&4    # once a period has closed

| Query | Columns |
|-|-|
| `GRID [TIME]`: the period that includes TIME, or the latest | `x,y,mm_per_hour,quality` |
| `TOTAL FROM UNTIL`: each cell's total | `x,y,mm,doubtful_mm,known_periods,doubtful_periods,quality` |
| `SERIES X Y FROM UNTIL`: one cell in each period | `period,mm_per_hour,quality` |
| `AREA WEST SOUTH EAST NORTH FROM UNTIL`: a box's mean in each period | `period,mm_per_hour,cells,quality` |
| `LINKS`: each link in the latest period | `link,verdict,dbm,dry_dbm,mm_per_hour,quality` |
| `GAUGES`: each gauge in the latest period, with no `mm` if it didn't report | `gauge,state,mm` |

The reply is `OK COUNT FROM UNTIL`, the column names, and COUNT lines. Cells are named by their centers, and go row by row from the southwest. FROM and UNTIL are boundaries of periods, at most 110,000 apart. A refusal is `ERR` and a word from src/queries.stet, or `ERR full` if 64 clients are connected. Modelers share one thread, and reports and publishing have another, so a crowd of modelers only slows itself.

A reply is made from the maps that were kept when it began, however slowly it's read, and leaves out those that are published meanwhile. A map that expires during it stays on disk until it ends, as do any later ones, but no new query sees them once they've expired. A modeler who reads nothing for a minute is disconnected.

`quality` is `unknown` (and the rain is left empty), `doubtful` (it may have been snow), `partial` (some of a total's periods or a box's cells are unknown) or `good`. `verdict` is `dry`, `wet`, `light`, `silent`, `settling` (it has no trusted dry level, or it's raised and there may be rain), `outvoted` (its neighbors don't share its fade, or it has lost too much to be `light`) or `unwitnessed` (no neighbor could say). NOTES.md has the finer rules.

A box's edges are whole meters. A cell is in it if its center is, counting the west and south edges but not the east and north ones, so boxes that only touch never share a cell. An edge beyond the grid's gets `ERR outside`, and a box with no center gets `ERR empty`. The mean is of the rates that `GRID` gives, rounded once to three decimals, with ties to even. **Unknown cells are left out, and aren't counted as dry,** so `cells` is how many were known. The line is `unknown` if none were, and `doubtful` if any is, even if others are unknown, so compare `cells` with the box's size. A million wet cells take about 30 ms for each period.

## How sure it is

The proofs are about calls that return, so they don't rule out a panic or a delay. Those about saved data take the store's tables on trust.

**Proved**
- **No lone storms.** A link's close neighbors are the nearest in range, each once, and never itself or its return direction. Unless it's `light`, a link has no rain while none of them has faded, nor because of a neighbor that fades alone. So if every fade is between the same two towers, and no link is in light rain, no cell has rain. Whatever the gauges say, a faded link has no rate while none of its close neighbors has lost a tenth of `fade_db`, and no cell has rain if only links between the same two towers are below their dry levels. This doesn't cover faults on several neighbors at once, or a fault during real rain. Those can be mapped as rain.
- **Verdicts follow the votes.** Each link gets the verdict that NOTES.md and "Gauges and light rain" give it. So a trusted link's fade is `wet` if a third of its voters share it, unless the link is raised. A `wet` or `light` link's rate comes from its own loss. A link that's silent, has faded or has no dry level is never called `dry`.
- **Gauges only vouch.** A gauge's state in each period follows the table above, and all that matters to a link is whether a `raining` one is in range. A `light` link is in light rain, and its rate is at most 5.00 mm/h. No link has a rate without a report, or rain without a loss of its own. If no link reported, every cell is unknown. A `light` period leaves a faded link's count toward distrust as it was.
- **Slow rain costs no trust, and a failed radio soon loses it.** Each `outvoted` fade adds just what the table in "Losing trust" says to the count toward distrust, unless that period ends the link's wait, which clears the count. No other period adds to it. A link has no vote and no rate while it's faded and that count has reached its limit. That it then goes on holding its neighbors, if it was distrusted early, is only tested.
- **A raised link stays off the map beside rain.** It has no rate while a trusted close neighbor has faded or it's in light rain, and it's raised in just the periods that "Dry levels" gives. It can still hide rain that fades no trusted close neighbor, as when they're all raised too.
- **No learning where the links or gauges show rain.** "Dry levels" lists the rain that they miss. A link's dry level stands, its wait doesn't advance, and (if it has no dry level) its peak doesn't sink, in any period in which:
  - it or a close neighbor is `wet`, or a close neighbor is `light`, or would be if it weren't raised;
  - it's under a gauge;
  - a third of its neighbors that reported have faded, from a dry level or a peak;
  - it has faded, and more than half of its neighbors are dimmed; or
  - it's a close neighbor of such a link, and that one isn't faulty.

  If more than half of its neighbors are dimmed, but none of that is so, its level can drift but its wait doesn't advance. These fractions leave out faulty neighbors, and only count those on its own towers if there are no others.
- **Dry weather is learned.** Among clear neighbors, a dry level drifts toward the signal, and a new link or a knocked antenna that holds steady for the whole wait gets a level in the range that it held. Neighbors are clear if some reported, and all of those have dry levels, are voted dry, and are neither dimmed nor `light`. Faulty ones aren't counted, and no rule above may be holding the link. So **a new network's first dry levels are only tested,** and learning with no neighbors isn't proved either. In any weather, a level only changes by drift or at the end of a wait. A link is judged by its own last saved level, unless it has moved, has been silent for over 30 days or starts afresh. One that's wet, or that reports no fade from its dry level, is trusted afterward. What restarts a paused wait, that nothing else clears the count toward distrust, and that a peak rises and sinks in dry weather, are only tested.
- **A faulty link holds nobody up.** Every other link learns exactly what it would if that one were silent. Each faded period among clear neighbors adds one to a link's count toward being faulty, unless it settles. A period that doesn't advance its wait adds nothing. The count is cleared when it's wet, isn't faded or settles. That nothing else clears it is only tested. "Dry levels" lists the broken links that never become faulty.
- **Unknown stays unknown.** A cell is known exactly if a link that has a rate passes within reach of its center. It has no rain unless such a link has some. A total is unknown exactly if all of its periods are.
- **Snow is doubtful.** A link is judged by its coldest report. With no thermometer, it goes by its close neighbors and up to sixteen links between its own two towers. It's doubtful if the coldest is at or below `snow_celsius`, or if there's no temperature. A known cell is doubtful exactly if a doubtful link that reported is within reach, even one with no rate. Other cells' rates are worked out without the doubtful links. A total is doubtful exactly if one of its periods is.
- **A box's mean is fair.** A box has exactly the cells whose centers are in it. In a period that has a map, the mean takes each known one once, and is rounded to the nearest thousandth with ties to even. It's never below the lowest of their rates, nor above the highest. It's unknown exactly if all the cells are, and doubtful exactly if one is.
- **Reports count once.** A report for an open period is taken, unless its sender already has one in that sixtieth of it. It's then in its own link's mean or its own gauge's sum exactly once. Saved reports stay until their period is published. A period that has been closed for publishing takes no more, and is never reopened. Working out a report's period and sixtieth, when a period closes, and that `ok` is sent just when a report was taken, are only tested.
- **A link starts afresh once.** It's judged as a new link in a period that begins at or after its `afresh_at`, unless that's the last time that took effect. Publishing that period drops what it had learned, even if it's silent, and records that the time has been used. That record is only made with a map, and is never removed.
- **Maps are kept.** The map that's saved is the one drawn from that period's reports, and it reads back the same. It's never altered, and it's only removed if `keep_days` is set and it's that much older than the latest map.
- **The secret stays in.** Only the signature check and the check of its size can read it. Only a report that passed the signature check is saved or answered, and the reply has just that report's name and time and one of the five words. That the check itself is right, and that the secret stays out of the log and the disk, is only tested.

**Checked at run time.** A rate's type can't hold a negative number, and each cell's is checked as it's made. A total of such rates is proved never to be negative. The store refuses a change that alters a wet or light link's dry level, or that publishes a period before it's closed or ahead of an older one.

**Only tested.** Everything else, including these parts of the rules above:
- **How much rain there is.** That's converting a loss to a rate, reconciling crossing paths, spreading a link's rain over its cells, and the sums in totals. It isn't proved that a wet link's rain reaches the map at all.
- **Whether a total or a box is `good` or `partial`.**
- **Reading the input.** That's the network file and its settings, a gauge's distance from a link, and parsing and rounding reports.
- **Answering a query.** A reply's lines are proved to mark unknown and doubtful results as such. Parsing or refusing the query, picking its cells and periods, keeping its maps until it ends, and printing the numbers are only tested.
- **Restarts and crashes.** That's keeping acknowledged reports, dry levels, gauges' states and used `afresh_at` times through them.
- **That things get done.** Periods are published, old maps are removed, and reports are acknowledged whatever modelers ask.

On the demo's shower the maps have 96% of the true rain, with a correlation of 0.97. It hasn't been tried on real links.
