# Notes

## Open questions
None.

## Rules that must always hold
1. At every zoom level, the counts add up to the number of active listings.
2. A cell with one home shows that home's exact position and number, whatever was there before.
3. A cell with no homes is removed, so a withdrawn home leaves no marker behind.
4. Adding a listing and then withdrawing it restores every count and sum.
5. Every home in the viewport is in exactly one of the markers returned, however far the screen is
   padded.
6. A bubble is still whole at each zoom before the one it names, and has split at that one.
7. A change that's refused, such as a number that's listed already, changes no answer under any
   filter. Nor does adding and then withdrawing a listing, or amending one and amending it back.
8. Every answer reflects every change that has returned, even one that's still in the backlog.
9. A change's average cost doesn't grow with the map, apart from the cache, and is about the same in
   an order that the package returned as in any other. Someone who doesn't know a map's secret can't
   choose numbers, positions, kinds or prices that make changes cost more as the map grows, or that
   crowd the tables for queries and clicks. An amendment is a change too.
10. The secret never changes which markers or listings come back, but only their order.
11. At every zoom and after every change, a filtered map shows exactly what a map of only the
    matching homes would show.
12. Kinds and prices never change an unfiltered answer, `size` or `cell_count`.
13. With no price limit, a query's time may depend on the cells in view and on the kinds, but not on
    how many homes those cells hold. With one, it may depend on those homes, but not on any others.
14. With kinds and prices on every home, changes take at most five times as long as with none, and
    the map at most four times the memory. That holds for memory however small the map is, whichever
    numbers its kinds have, and whatever has been withdrawn or amended.
15. Among a bubble's cheapest homes, no home that's passed over is cheaper than one that's shown. A
    home with no price counts as dearer than any that has one.
16. Each of a bubble's cheapest homes is one that a click on it would list now, and is shown once.
17. Narrowing a bubble's filter never makes a tap on it much slower. Under any filter, and however
    old the bubble is, `listings_in` and `cheapest_in` take at most twice as long as they do on that
    cell under a filter that every home matches, such as a lowest price of 0. With no filter at all,
    a tap needn't read any kinds or prices, and against that the limit is three times.

## Other rules
- A marker counts its whole cell, so near a viewport's edge it may include homes that are out of
  view, or lie outside the viewport itself. That keeps the bubbles steady while the user pans.
- A viewport includes its edges. One that's 360 degrees wide or more shows each marker once.
- A viewport is refused if an edge is infinite or not a number, or if its south edge is north of its
  north edge. That's judged before an edge is moved to a pole, so 95 to 91 is refused. Edges that
  round to the same latitude, from -90 to 90, are level.
- A west or east edge beyond about 9 × 10^11 degrees is refused, since it's too large to wrap
  exactly. `Viewport.world()` means everywhere.
- A home beyond a pole is refused.
- An edge outside -180 to 180 that lands on the antimeridian counts as 180.
- A query beyond the map's `max_zoom` gets the markers of `max_zoom`.
- Homes either side of a cell's border are never grouped, however close they are. A home exactly on
  a border is in the cell to its east or south.
- Longitude 180 is the map's east edge and -180 its west edge, so -180 to -170 doesn't show a home
  at exactly 180.
- Homes that share a cell at the last zoom stay one bubble, whose homes can be listed, even if
  they're a few meters apart.
- A lone home's deeper cells needn't be stored, so long as every answer is as if they were,
  including `cell_count`.
- A home beyond about 85 degrees north or south, where Web Mercator ends, is in the first or last
  row. It keeps its true position.
- A bubble's position is the mean of its homes' degrees, rounded to the south and west.
- `listings_in` gives the homes that are in the bubble's cell and match its filter now, even if the
  bubble is older.
- A home with no price matches only a filter that has neither limit, so a lowest price of 0 leaves
  it out.
- An amendment gives both the kind and the price, and replaces both.
- A filter may name a kind more than once. If it has a bad kind and its limits are the wrong way
  round too, the error is for the kind.
- Among a bubble's cheapest homes, those at the same price come in order of number, and so do those
  with none. Any order would do, but when the count cuts through a tie, the order decides which
  homes come back, and rule 10 says that the secret mustn't.
