# Notes

## Open questions
- **Should pairs of homes that are close together, and far from any others, be made cheaper?** A
  pair needs a cell at every zoom until it parts, so such homes cost about five times what scattered
  ones do, whatever the secret. That doesn't grow with the map, and real flats cost the same, so it's
  taken as ordinary. Storing each chain of cells once would mean a new pyramid and new proofs.
- **Should a west or east edge beyond about 9 × 10^11 degrees be accepted?** It's refused as a bad
  edge, since it's too large to wrap exactly. No real padding comes near that, but a caller who passes
  the largest float to mean "everywhere" has to use `Viewport.world()`.

## Rules that must always hold
1. At every zoom level, the counts add up to the number of active listings.
2. A cell with one home shows that home's exact position and number, whatever was there before.
3. A cell with no homes is removed, so a withdrawn home leaves no marker behind.
4. Adding a listing and then withdrawing it restores every count and sum.
5. Every home in the viewport is in exactly one of the markers returned, however far the screen is
   padded.
6. A bubble is still whole at each zoom before the one it names, and has split at that one.
7. A change that's refused, such as a number that's listed already, changes no answer.
8. Every answer reflects every change that has returned, even one that's still in the backlog.
9. A change's average cost doesn't grow with the map, apart from the cache, and is about the same in
   an order that the package returned as in any other. Someone who doesn't know a map's secret can't
   choose numbers or positions that make changes cost more as the map grows, or that crowd the
   tables for queries and clicks.
10. The secret never changes which markers or listings come back, but only their order.

## Other rules
- A marker counts its whole cell, so near a viewport's edge it may include homes that are out of
  view, or lie outside the viewport itself. That keeps the bubbles steady while the user pans.
- A viewport includes its edges. One that's 360 degrees wide or more shows each marker once.
- A viewport is refused if an edge is infinite or not a number, or if its south edge is north of its
  north edge. That's judged before an edge is moved to a pole, so 95 to 91 is refused. Edges that
  round to the same latitude, from -90 to 90, are level.
- A home beyond a pole is refused.
- An edge outside -180 to 180 that lands on the antimeridian counts as 180.
- A query beyond the map's `max_zoom` gets the markers of `max_zoom`.
- Homes either side of a cell's border are never grouped, however close they are. A home exactly on
  a border is in the cell to its east or south.
- Longitude 180 is the map's east edge and -180 its west edge, so -180 to -170 doesn't show a home
  at exactly 180.
- Homes that share a cell at the last zoom stay one bubble, whose homes can be listed, even if
  they're a few meters apart.
- A lone home's deeper cells needn't be stored, so long as every answer is as if they were,
  including `cell_count`.
- A home beyond about 85 degrees north or south, where Web Mercator ends, is in the first or last
  row. It keeps its true position.
- A bubble's position is the mean of its homes' degrees, rounded to the south and west.
- `listings_in` gives the homes that are in the bubble's cell now, even if the bubble is older.
