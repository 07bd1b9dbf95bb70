# Notes

## Rules that must always hold
1. One link fading while its close neighbors stay clear never creates a storm. It has no rate,
   whatever the gauges say.
2. The dry level is never learned during rain. That includes rain that fades a link that isn't
   faulty and only dims most of its neighbors, however long it lasts. None is learned under a
   raining gauge.
3. Rainfall is never negative.
4. Cells far from every link remain unknown, and unknown is never passed off as dry.
5. What may have been snow is marked as doubtful, on the map and in every total or mean that
   includes it.
6. A link's or a gauge's report that was acknowledged counts exactly once, whatever restarts or
   crashes there are. Periods are published in order, and a published map never changes, nor is it
   removed until it's older than `keep_days`.
7. A knocked antenna among clear neighbors gets a new dry level, though its wait pauses while it's
   under a gauge or has a `light` close neighbor.
8. A correctly signed report from a known link or gauge is never ignored just for having too many
   decimals.
9. The secret and the keys never appear in a reply, the log or the saved data.
10. A faulty link never keeps its neighbors from following dry weather.
11. A raised link never puts a rate on the map while a trusted close neighbor has faded, or while
    it's in light rain.
12. Each `afresh_at` takes effect exactly once, whatever restarts or crashes there are.
13. A gauge never puts rain on the map or makes a cell known by itself.
14. A gauge that's `stuck`, `dry` or `silent` changes nothing for any link.
15. A box's mean is never below the lowest rate that GRID gives its cells in that period, nor above
    the highest.
16. No queries, however many or long, make a punctual report late, or stop maps from being published.
17. Every cell of a `GRID` or a `TOTAL` comes from the same maps, which are those that were kept
    when the reply began. A query that begins after a map has expired doesn't see it.

## Other rules
- The owner accepts the rain that README.md lists as able to reach a dry level. So a silent link
  holds no neighbor's level, and one with no dry level is never dimmed.
- A link that's distrusted early goes on holding its close neighbors' dry levels, but no others.
- Signals that look like endless rain are held for as long as they last, and only the operator can
  release them.
- Snow is judged by the air temperature that a report may carry. Where no thermometer is near, it
  can't be ruled out, and the result is doubtful.
- A link's level for a period is the mean of its reports, and its temperature is their lowest.
- Its close neighbors are the nearest eight links on other towers, and the nearest four that share
  one of its towers. A link between the same two towers isn't one. Antennas within 50 m of each
  other are on one tower.
- A neighbor can vote if it reported, has a dry level and isn't distrusted. Those that share a tower
  only vote if no other can. A fade is rain if at least a third of the voters have faded too.
- A distrusted neighbor has no vote on a fade, but is counted as dimmed when dry levels are held,
  unless it's faulty. A faulty one still lends its thermometer.
- The count that makes a link faulty includes the faded periods before it was distrusted.
- A loss under `fade_db` is `wet` only if most of the voters have fades that count as rain.
- One voter is enough for light rain. The owner accepts that a fault in that one can get a link's
  own noise mapped under a gauge.
- A link in light rain whose rate is over 5.00 mm/h is `outvoted` even if it hasn't faded, but only
  a fade counts toward distrust.
- The rate that decides what an outvoted period counts toward distrust is converted and rounded as a
  `light` link's is. One that's over 300 mm/h counts as heavy.
- A raised link that would be `light` counts as `light` for its own distrust and its neighbors'
  learning, as one that would be `wet` counts as `wet`.
- A raised link stays raised while it's silent. Any trusted close neighbor's fade keeps it off the
  map, even one that's outvoted or that shares its tower.
- Only dry, light and wet links go on the map. One that works out at over 300 mm/h is left off.
- A dry level drifts toward the signal by at most 0.06 dB an hour, and only in dry weather. A jump
  of `fade_db` or more has to hold steady for `settle_seconds` of dry weather. That wait restarts if
  the link is wet, if its signal moves by `fade_db` or comes back, or if a third of the neighbors
  have faded or are unsteady, even while dimmed neighbors or a gauge have it paused.
- A distrusted link is trusted again when it's no longer faded, or when its new level has settled.
- In data from before links could be faulty or raised, none is until new reports make it so. A
  count toward distrust carries on from where older data left it.
- A link also starts afresh if it's renamed, if an end moves, or after 30 days of silence.
- Only a link's last `afresh_at` that took effect is remembered, by the link's name. Writing that
  instant in another zone, or taking it out and putting it back, doesn't repeat it. Any other time
  takes effect, even an earlier one.
- LINKS shows a link's old dry level until the period in which it starts afresh has been published.
- No cell gets over four times the rate of the wettest link through it. Rain that won't fit under
  that, because dry links cover the rest of a path, is dropped.
- A link with no thermometer takes the coldest temperature among its close neighbors and the links
  between its own two towers.
- A cold link is doubtful even when it reads dry, since dry snow hardly weakens a signal. It marks
  the known cells within its reach even if it's off the map, unless it's silent.
- A doubtful link is left out when the rates of cells that aren't doubtful are worked out, so its
  snow can't reach them along a path that it crosses. Doubtful cells are drawn from all the links.
- A period in which no link or gauge reported has no map, and is unknown in totals and means, as
  is a removed one.
- A box with some unknown cells gets the mean of its known ones. The others are left out of
  `cells`, and the line is `partial`, or `doubtful` if a cell is.
- An expired map that's still on disk for a reply is seen again if the server is restarted with a
  longer `keep_days`.
- A gauge keeps its last rain and its spell if it's moved, or is taken out of the network file and
  put back. As with a link, its reports for a period are dropped if it's out of the file when that's
  published.
- A new `linger_seconds`, `stuck_seconds` or `settle_seconds` applies from the next period that's
  published, to a gauge's earlier rain and spells too.
- `keep_days` counts back from the latest map, and not from the clock. The setting from the latest
  start applies to every map, however old.
