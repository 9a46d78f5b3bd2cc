# Notes

## Open questions
- **What should happen to homes that never come apart,** such as flats in one building? The spec
  promises separate pins on zooming in, but a cell keeps no list. They stay one bubble, which says
  that it never splits, and a slower call finds their numbers.

## Rules that must always hold
1. At every zoom level, the counts add up to the number of active listings.
2. A cell with one home shows that home's exact position and number, whatever was there before.
3. A cell with no homes is removed, so a withdrawn home leaves no marker behind.
4. Adding a listing and then withdrawing it restores every count and sum.
5. Every home in the viewport is in exactly one of the markers returned.
6. A bubble is still whole at each zoom before the one it names, and has split at that one.
7. A change that's refused, such as a number that's listed already, changes nothing.
