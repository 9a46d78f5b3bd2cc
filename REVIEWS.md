# Reviews

## 2027-01-09, after `cheapest_in`
No wrong answer or panic was found in a valid call. There's one bug, which is in memory use.

### Bug: after withdrawals, kinds and prices take over four times the memory
**Input.** Make a map with the last zoom 20 and the secret 12345. For each estate `e` from 0 to
1,499, in turn:
1. Add 36 buildings, `b` from 0 to 35, at latitude `30 + 0.4 * (e / 50) + 0.0002 * (b / 6)` and
   longitude `-120 + 0.9 * (e % 50) + 0.0002 * (b % 6)`, where `/` rounds down. Each has 64 flats,
   one of each kind. Number the homes from 0 as they're added, and price each at 100,000 plus its
   number.
2. Withdraw the flats of that estate's buildings 9 to 35.

That leaves 864,000 homes. Then make the same calls in another process, with no kinds or prices.

**Right answer.** At most four times the memory, by rule 14 in NOTES.md, which is 169 MB here.

**What it did.** The process peaked at 277 MB, against 42 MB with no kinds or prices, which is 6.5
times as much. A map that's given only the homes that are left takes 133 MB, and is within the rule.

It needs dense estates with many kinds in each building, but not just these numbers. Withdrawing
only half of each of 750 estates gives 5.0 times, 6,000 estates with 16 flats and 16 kinds give 5.4,
and drawing the first input's kinds at random gives 4.6. The benchmark's homes are within the rule,
and so was every map that was measured with no withdrawals, of which the worst took 3.8 times.

### Named gaps, for the owner to decide
- **One price-limited query can take a tenth of a second or more,** and any buyer can ask for one.
  On a million homes, a viewport of a single point at zoom 0 took 0.1 s with nothing matching, and
  the benchmark's world at zoom 5 took 0.2 s. Rule 13 allows it, so a site has to ration them itself.
- **A client's value can panic if the site doesn't check it.** A kind of 64 in `add` and a zoom of 30
  in `markers` did, and README.md says to check both. It also says that `Filter.new` can take a
  client's values as they come, but its prices are u64s. A site that reads a price as an Int has to
  use `u64.of(n)`, since `u64(-1)` panics before the call.
- **A map with no secret can be stalled,** as README.md says and an earlier ticket accepted. 200,000
  chosen numbers took 35 s to add, against 0.07 s with a secret.

### What was tried
- A separate program that imports the package, against a new model in Python: 399 random histories
  and about 436,000 answers, which all agreed. They covered markers, split zooms, `size`,
  `cell_count`, clicks, the cheapest homes and refused changes.
  - Maps had last zooms from 0 to 29, several secrets, and sizes below, across and above the 20,000
    at which the backlog starts. Homes were at the poles, the antimeridian and the equator, in one
    building, and a centimeter apart. Viewports were wrapped, reversed and padded.
  - Numbers and prices included 0 and 2^64 - 1, with many ties and missing prices. Counts ran from
    -2^63 to 2^63 - 1. Bubbles were kept while their homes were withdrawn, moved and amended.
- `cheapest_in` on a million homes, in one building and spread out, with prices missing, all equal,
  rising and falling. The slowest call took 0.5 s. Adding and withdrawing in the order that it
  returns didn't stall.
- Changes with and without kinds and prices, for five layouts at four last zooms. Adds and
  withdrawals took at most 3.2 times as long with them.
- README.md's three examples, which print what it shows.

README.md gives the benchmark's peak with kinds and prices as 250 MB, and it's now 315 MB. That's
because the benchmark now also lists and sorts its largest bubbles. Without that step it's 238 MB.
