# Notes

README.md explains the words that are used here.

## Rules that must always hold
1. One link fading while its close neighbors stay clear never creates a storm. It has no rate,
   whatever the gauges say.
2. The dry level is never learned during rain. That includes rain that fades a link that isn't
   faulty and only dims most of its neighbors, however long it lasts. None is learned under a
   raining gauge. The owner accepts the rain that README.md lists as able to reach a dry level.
3. Rainfall is never negative.
4. Cells far from every link remain unknown, and unknown is never passed off as dry.
5. What may have been snow is marked as doubtful, on the map and in every total or mean that
   includes it.
6. A link's or a gauge's report that was acknowledged counts exactly once, and each `afresh_at`
   takes effect exactly once, whatever restarts or crashes there are.
7. Periods are published in order, and a published map never changes, nor is it removed until it's
   older than `keep_days`.
8. A knocked antenna among clear neighbors gets a new dry level, though its wait pauses while it's
   under a gauge or has a `light` close neighbor.
9. A correctly signed report from a known link or gauge is never ignored just for having too many
   decimals.
10. The secret and the keys never appear in a reply, the log or the saved data.
11. A faulty link never keeps its neighbors from following dry weather.
12. A raised link never puts a rate on the map while a trusted close neighbor has faded, or while
    it's in light rain.
13. A gauge never puts rain on the map or makes a cell known by itself, and one that's `stuck`,
    `dry` or `silent` changes nothing for any link.
14. A box's mean is never below the lowest rate that GRID gives its cells in that period, nor above
    the highest.
15. No queries, however many or long, make a punctual report late, or stop maps from being published.
16. Every cell of a `GRID` or a `TOTAL` comes from the same maps, which are those that were kept
    when the reply began. A query that begins after a map has expired doesn't see it.

## Other rules
- A wait restarts if the link is wet, if its signal moves by `fade_db` or comes back, or if a third
  of its neighbors have faded or are unsteady, even while dimmed neighbors or a gauge have it paused.
  A link is unsteady if it has no dry level, and its signal has just moved by that much.
- The rate that decides what an outvoted fade counts toward distrust is rounded as any link's is. A
  link that works out at over 300 mm/h is left off the map, and its fade counts as heavy.
- The count that makes a link faulty includes the faded periods before it was distrusted.
- A raised link votes and learns as the link that it would otherwise be, and stays raised while it's
  silent. Any trusted close neighbor's fade keeps it off the map, even one that's outvoted or that
  shares its tower.
- In data from before links could be faulty or raised, none is until new reports make it so.
- A link also starts afresh if it's renamed, if an end moves, or after 30 days of silence.
- Only a link's last `afresh_at` that took effect is remembered, by the link's name. Writing that
  instant in another zone, or taking it out and putting it back, doesn't repeat it. Any other time
  takes effect, even an earlier one. LINKS shows the old dry level until that period is published.
- No cell gets over four times the rate of the wettest link through it. Rain that won't fit under
  that, because dry links cover the rest of a path, is dropped.
- A link with no thermometer can borrow a faulty link's, and asks up to sixteen links between its
  own two towers.
- A cold link is doubtful even when it reads dry, since dry snow hardly weakens a signal.
- A doubtful link is left out when the rates of cells that aren't doubtful are worked out, so its
  snow can't reach them along a path that it crosses. Doubtful cells are drawn from all the links.
- A period in which no link or gauge reported has no map, and is unknown in totals and means, as is
  a removed one. One in which only gauges reported has a map, with every cell unknown.
- A total or a mean that's both doubtful and partial is called `doubtful`.
- `keep_days` counts back from the latest map, and not from the clock. The setting from the latest
  start applies to every map, however old.
- A reply leaves out the maps that are published while it's being read. One that expires meanwhile
  stays on disk until the reply ends, as do any later ones, and is seen again if the server is
  restarted with a longer `keep_days`.
- A gauge's last rain and its spell go by its name. It keeps them through restarts, if it's moved,
  and if it's taken out of the network file and put back.
- A link's or a gauge's reports for a period are dropped if it's out of the file when that's
  published.
- A new `linger_seconds`, `stuck_seconds` or `settle_seconds` applies from the next period that's
  published, to a gauge's earlier rain and spells too.
