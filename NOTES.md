# Notes

## Open questions
- **Should a link that's silent, or first heard in rain, hold its neighbors' levels?** It shows no
  fade, so it doesn't. If the rain takes 1.31 dB from them, they drift until they're no longer
  dimmed, and it learns that rain after about 20 hours. Holding them would also stop ordinary drift.
- **Can a link with no dry level be dimmed?** It can't, since noise alone would often dim it if that
  were measured from its peak. So if rain that takes 3.93 dB from one link and 1.31 from its five
  neighbors begins in their third hour, all of them learn it.
- **What if several new neighbors all read too strong once,** as from test reports? Their real
  signals then look like rain that never ends, so they stay `settling` until they're renamed. The
  alternative is to let peaks sink in rain, which learns 2 dB of steady rain in 15 hours.
- **What if an antenna is knocked while its neighbors are dimmed for good?** That looks like light
  rain that never ends, so it waits, and their dry levels stop following the seasons. The operator
  has to realign it or rename it.
- **What if the collector first hears a link in rain that never varies?** From signals alone, that
  looks just like dry weather. A first dry level takes six hours of steady signal, with nothing
  sinking nearby, which real rain seldom gives. If it does happen, the level is learned again once
  the signal has recovered. To rule it out, we'd need gauges or each link's planned level.
- **What about drizzle that fades no link by `fade_db`?** It can't be told from drift, so it reads
  as dry, and can pull a dry level down by 0.06 dB an hour.
- **What if several neighbors lose signal for good at the same time,** as when their power is turned
  down? That looks like rain that never ends, and rule 2 keeps it from being learned. The operator
  has to rename those links.
- **Where does snow come from?** The spec doesn't say, so a report may carry the tower's air
  temperature. Where no thermometer is near, snow can't be ruled out, and the result is doubtful.
- **Who may report, and who may read?** A forged report could invent a storm, so reports are
  signed. Anyone who can reach the query port may read.

## Rules that must always hold
1. One link fading while its close neighbors stay clear never creates a storm.
2. The dry level is never learned during rain. That includes rain that fades a link that isn't
   faulty and only dims most of its neighbors, however long it lasts.
3. Rainfall is never negative.
4. Cells far from every link remain unknown, and unknown is never passed off as dry.
5. What may have been snow is marked as doubtful, on the map and in every total that includes it.
6. A report that was acknowledged counts exactly once. Periods are published in order, and a
   published map never changes, nor is it removed until it's older than `keep_days`.
7. A knocked antenna among clear neighbors gets a new dry level.
8. A correctly signed report from a known link is never ignored just for having too many decimals.
9. The secret and the links' keys never appear in a reply, the log or the saved data.
10. A faulty link never keeps its neighbors from following dry weather.
11. A raised link never puts a rate on the map while a trusted close neighbor has faded.

## Other rules
- A link's level for a period is the mean of its reports, and its temperature is their lowest.
- Its close neighbors are the nearest eight links on other towers, and the nearest four that share
  one of its towers. A link between the same two towers isn't one. Antennas within 50 m of each
  other are on one tower.
- A neighbor can vote if it reported, has a dry level and isn't distrusted. Those that share a tower
  only vote if no other can. A fade is rain if at least a third of the voters have faded too.
- A distrusted neighbor has no vote on a fade, but is counted as dimmed when dry levels are held,
  unless it's faulty. A faulty one still lends its thermometer.
- The count that makes a link faulty includes the faded periods before it was distrusted.
- A loss under `fade_db` is rain only if most of the voters have fades that count as rain.
- A raised link stays raised while it's silent. Any trusted close neighbor's fade keeps it off the
  map, even one that's outvoted or that shares its tower.
- Only dry and wet links go on the map. A wet one that works out at over 300 mm/h is left off.
- A dry level drifts toward the signal by at most 0.06 dB an hour, and only in dry weather. A jump
  of `fade_db` or more has to hold steady for `settle_seconds` of dry weather. That wait restarts if
  the link is wet, if its signal moves by `fade_db` or comes back, or if a third of the neighbors
  have faded or are unsteady, even while dimmed neighbors have it paused.
- A distrusted link is trusted again when it's no longer faded, or when its new level has settled.
- A link starts afresh if it's renamed, if an end moves, or after 30 days of silence.
- No cell gets over four times the rate of the wettest link through it. Rain that won't fit under
  that, because dry links cover the rest of a path, is dropped.
- A link with no thermometer takes the coldest temperature among its close neighbors and the links
  between its own two towers.
- A cold link is doubtful even when it reads dry, since dry snow hardly weakens a signal. It marks
  the known cells within its reach even if it's off the map, unless it's silent.
- A doubtful link is left out when the rates of cells that aren't doubtful are worked out, so its
  snow can't reach them along a path that it crosses. Doubtful cells are drawn from all the links.
- A period in which no link reported has no map, and is unknown in totals, as is a removed one.
- `keep_days` counts back from the latest map, and not from the clock. The setting from the latest
  start applies to every map, however old.
