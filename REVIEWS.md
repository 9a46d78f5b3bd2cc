# Reviews
The two bugs in memory use below have since been fixed, and so have the slow filtered click and the
README's advice on prices. The owner settled the other gaps as they are.

## 2027-01-09, after `cheapest_in`
No wrong answer or panic was found in a valid call. There's one bug, which is in memory use.

### Bug: after withdrawals, kinds and prices take over four times the memory
**Input.** Make a map with the last zoom 20 and the secret 12345. For each estate `e` from 0 to
1,499, in turn:
1. Add 36 buildings, `b` from 0 to 35, at latitude `30 + 0.4 * (e / 50) + 0.0002 * (b / 6)` and
   longitude `-120 + 0.9 * (e % 50) + 0.0002 * (b % 6)`, where `/` rounds down. Each has 64 flats,
   one of each kind. Number the homes from 0 as they're added, and price each at 100,000 plus its
   number.
2. Withdraw the flats of that estate's buildings 9 to 35.

That leaves 864,000 homes. Then make the same calls in another process, with no kinds or prices.

**Right answer.** At most four times the memory, by rule 14 in NOTES.md, which is 169 MB here.

**What it did.** The process peaked at 277 MB, against 42 MB with no kinds or prices, which is 6.5
times as much. A map that's given only the homes that are left takes 133 MB, and is within the rule.

It needs dense estates with many kinds in each building, but not just these numbers. Withdrawing
only half of each of 750 estates gives 5.0 times, 6,000 estates with 16 flats and 16 kinds give 5.4,
and drawing the first input's kinds at random gives 4.6. The benchmark's homes are within the rule,
and so was every map that was measured with no withdrawals, of which the worst took 3.8 times.

### Named gaps, for the owner to decide
- **One price-limited query can take a tenth of a second or more,** and any buyer can ask for one.
  On a million homes, a viewport of a single point at zoom 0 took 0.1 s with nothing matching, and
  the benchmark's world at zoom 5 took 0.2 s. Rule 13 allows it, so a site has to ration them itself.
- **A client's value can panic if the site doesn't check it.** A kind of 64 in `add` and a zoom of 30
  in `markers` did, and README.md says to check both. It also says that `Filter.new` can take a
  client's values as they come, but its prices are u64s. A site that reads a price as an Int has to
  use `u64.of(n)`, since `u64(-1)` panics before the call.
- **A map with no secret can be stalled,** as README.md says and an earlier ticket accepted. 200,000
  chosen numbers took 35 s to add, against 0.07 s with a secret.

### What was tried
- A separate program that imports the package, against a new model in Python: 399 random histories
  and about 436,000 answers, which all agreed. They covered markers, split zooms, `size`,
  `cell_count`, clicks, the cheapest homes and refused changes.
  - Maps had last zooms from 0 to 29, several secrets, and sizes below, across and above the 20,000
    at which the backlog starts. Homes were at the poles, the antimeridian and the equator, in one
    building, and a centimeter apart. Viewports were wrapped, reversed and padded.
  - Numbers and prices included 0 and 2^64 - 1, with many ties and missing prices. Counts ran from
    -2^63 to 2^63 - 1. Bubbles were kept while their homes were withdrawn, moved and amended.
- `cheapest_in` on a million homes, in one building and spread out, with prices missing, all equal,
  rising and falling. The slowest call took 0.5 s. Adding and withdrawing in the order that it
  returns didn't stall.
- Changes with and without kinds and prices, for five layouts at four last zooms. Adds and
  withdrawals took at most 3.2 times as long with them.
- README.md's three examples, which print what it shows.

README.md gives the benchmark's peak with kinds and prices as 250 MB, and it's now 315 MB. That's
because the benchmark now also lists and sorts its largest bubbles. Without that step it's 238 MB.

## 2027-01-09, a second look at the same code
No wrong answer or panic was found. There's one small bug, which is again in memory use. The bug
above is still open.

### Bug: in a small map, kinds and prices take over four times the memory
**Input.** Make 20,000 maps with the last zoom 20 and the secret 12345, and keep them all, as a site
might for its agents or its buyers' shortlists. To each, add the homes `i` from 0 to 9, at latitude
`51.5 + 0.0001 * i` and longitude `0.0001 * i`, of kind `63 - i` and priced at `100,000 + i`. Then
make the same calls in another process, with no kinds or prices.

**Right answer.** At most four times the memory, by rule 14 in NOTES.md, which is 444 MB here.

**What it did.** The process peaked at 674 MB, against 111 MB, which is 6.1 times as much. With one
home in each map it's 11.6 times, with 30 it's 4.5, and with 64 it's within the rule. Nothing was
withdrawn. The extra is about 30 KB a map, so it only matters to a site that has thousands of them,
and the owner may prefer to have the rule allow for it.

### Named gap, for the owner to decide
**A click on a filtered bubble can take a second, however few homes it shows.** README.md says that
a click looks at every home in the cell, whatever its filter, but only gives times with no filter,
such as 25 to 50 ms for a million homes. With a narrow filter, the same cell takes up to about 25
times as long. These are the times of `listings_in` for the largest bubble at zoom 0, on a million
homes with 64 kinds drawn at random. `cheapest_in` took about as long on the last two maps.

| Homes | No filter | The kind 5 |
|-|-|-|
| The benchmark's | 30 ms for 707,000 homes | 150 ms for 11,000 |
| Single, at random from 1 to 61 north and 1 to 89 east | 40 ms for a million | 0.3 s for 16,000 |
| In pairs, over the same area | 40 ms for a million | 1 s for 16,000 |

On the last map, a price limit that left a bubble of 3 homes also took 1 s, and clicks added 130 MB
to the peak. With a million flats in pairs all over the world, a price-limited query of the world at
zoom 0 took 0.9 s. No rule forbids these, but any buyer can ask for them, so a site that rations
price-limited queries has to ration filtered taps too.

### What was tried
- A separate program against a new plain model: 2,000 random histories and about 24 million markers
  and clicks, which all agreed. Each had three maps with different last zooms and secrets.
  - Maps were copied over each other with changes still in the backlog, and both copies went on
    changing. Kept bubbles were clicked on the other maps, including ones with a shallower last zoom.
  - As few as 4 numbers and 3 spots were used again and again, so that the backlog's changes met,
    in maps that kept crossing the size at which it starts.
- 25 shorter histories in each of a JavaScript and a WebAssembly build, which agreed too. A caller's
  `stet release`, a caller's test with 50,000 homes, the demo, and 64 tasks reading one map at once.
- NOTES.md's rules for viewports and positions, with NaN, infinities, ±9 × 10^11, the poles and
  both sides of the antimeridian. 300,000 positions read back from their degrees and their text.
- A copy of the hash, on about 800 patterns of keys with 300 random masks and multipliers each. None
  crowded a table much more than random keys do.
- Withdrawing three quarters of a million-home click in its order and refilling, 12 times over, and
  20 million adds with the oldest home withdrawn each time. Neither slowed down as it went on.
- Rule 14 on dense grids of up to ten million homes, and on a few dozen homes that keep coming and
  going. Changes took at most 4.3 times as long with kinds and prices, and the grids at most 2.4
  times the memory.
