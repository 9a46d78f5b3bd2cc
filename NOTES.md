# Notes

## Open questions
None.

## Rules that must always hold
1. At every zoom level, the counts add up to the number of active listings. Every home in a viewport
   is in exactly one of the markers returned, however far the screen is padded.
2. A cell with one home shows that home's exact position and number, whatever was there before. A
   cell with none is removed, so a withdrawn home leaves no marker behind.
3. A bubble is still whole at each zoom before the one it names, and has split at that one.
4. Adding and then withdrawing a listing, or amending one and amending it back, restores every count
   and sum. Neither that nor a change that's refused alters any answer, under any filter.
5. Every answer reflects every change that has returned.
6. At every zoom, a filtered map shows exactly what a map of only the matching homes would show.
7. With no filter, `markers` and `listings_in` don't depend on kinds or prices. Nor do `size` and
   `cell_count`. `cheapest_in` always goes by price.
8. Each of a bubble's cheapest homes is one that `listings_in` would list now, and is shown once. No
   home that's passed over is cheaper than one that's shown, and a home with no price counts as
   dearer than any that has one.
9. The secret never changes which markers or listings come back, but only their order.
10. The average cost of an add, an amendment or a withdrawal doesn't grow with the map, apart from
    the cache, and is about the same in an order that the package returned as in any other. Someone
    who doesn't know a map's secret can't choose numbers, positions, kinds or prices that make
    changes cost more as the map grows, or that crowd the tables for queries and taps.
11. With no price limit, a query's time may depend on the cells in view and on the kinds, but not on
    how many homes those cells hold. With one, it may depend on those homes, but not on any others.
12. With kinds and prices on every home, changes take at most five times as long as with none, and
    the map at most four times the memory. That holds for memory however small the map is, whichever
    numbers its kinds have, and whatever has been withdrawn or amended.
13. Narrowing a bubble's filter never makes a tap on it much slower. Under any filter, and however
    old the bubble is, `listings_in` and `cheapest_in` take at most twice as long as they do on that
    cell under a filter that every home matches, such as a lowest price of 0. With no filter at all,
    a tap needn't read any kinds or prices, and against that the limit is three times.

## Other rules
**Cells and markers**
- Positions are kept to seven decimal places, which is about a centimeter.
- A map is full at 2^32 - 1 listings, or about 2^31 cells by `cell_count`, and an add then fails.
- A marker counts its whole cell, so near a viewport's edge it may include homes that are out of
  view, or lie outside the viewport itself. That keeps the bubbles steady while the user pans.
- A query beyond the map's `max_zoom` gets the markers of `max_zoom`. Homes that share a cell there
  stay one bubble, even if they're a few meters apart.
- Homes either side of a cell's border are never grouped, however close they are. A home exactly on
  a border is in the cell to its east or south.
- A bubble's position is the mean of its homes' degrees, rounded to the south and west.
- A home beyond about 85 degrees north or south, where Web Mercator ends, is in the first or last
  row, and keeps its true position. One beyond a pole is refused.
- `cell_count` counts the occupied cells at every zoom, including a lone home's deeper cells, which
  needn't be stored.

**Viewports**
- A viewport includes its edges. One that's 360 degrees wide or more shows each marker once.
- A viewport may cross the antimeridian, either as 170 to -170 or as 170 to 190. A south or north
  edge beyond a pole counts as that pole, so a padded screen needs no clamping.
- A viewport is refused if an edge is infinite or not a number, or if its south edge is north of its
  north edge. That's judged before an edge is moved to a pole, so 95 to 91 is refused. Edges that
  round to the same latitude, from -90 to 90, are level.
- A west or east edge beyond about 9 × 10^11 degrees is refused, since it's too large to wrap
  exactly. `Viewport.world()` means everywhere.
- Longitude 180 is the map's east edge and -180 its west edge, so -180 to -170 doesn't show a home
  at exactly 180. An edge outside -180 to 180 that lands on the antimeridian counts as 180.

**Kinds and prices**
- A filter may name a kind more than once, and an empty list of kinds matches nothing.
- A filter is refused for a kind outside 0 to 63, or a lowest price above its highest. If it has
  both faults, the error is for the kind.
- Amending a price to `none` takes it away.
- `cheapest_in` is refused just for a negative count. The map stores nothing for it, and however
  large the count, it needs only the memory of `listings_in` and of the homes that it returns.
- A filter that has the kind 0 may cost up to about twice as much as one for the kinds that it
  leaves out.
- Among a bubble's cheapest homes, those at the same price come in order of number, and so do those
  with none. So when the count cuts through a tie, the secret doesn't decide which come back.
