# Notes

## Open questions
- **What if the collector first hears a link in rain that never varies?** From signals alone, that
  looks just like dry weather. A first dry level takes six hours of steady signal, with nothing
  sinking nearby, which real rain seldom gives. If it does happen, the level is learned again once
  the signal has recovered. To rule it out, we'd need gauges or each link's planned level.
- **Where does snow come from?** The spec doesn't say, so a report may carry the tower's air
  temperature. Where no thermometer is near, snow can't be ruled out, and the result is doubtful.
- **Who may report, and who may read?** A forged report could invent a storm, so reports are
  signed. Anyone who can reach the query port may read.

## Rules that must always hold
1. One link fading while its close neighbors stay clear never creates a storm.
2. The dry level is never learned during rain.
3. Rainfall is never negative.
4. Cells far from every link remain unknown, and unknown is never passed off as dry.
5. What may have been snow is marked as doubtful, on the map and in every total that includes it.
6. A report that was acknowledged counts exactly once, and a published map never changes.
