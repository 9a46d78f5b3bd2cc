// Checks, for every latitude there is, that a step north never moves down the map. A viewport
// relies on that, and rounding in the projection could break it at a single place.

import ../grid { y_of }
import ../position { quarter_turn }

fn main() {
  var below = y_of(-quarter_turn)
  for latitude in -quarter_turn + 1..=quarter_turn {
    y = y_of(i32(latitude))
    if y > below { panic("the projection turns back at {latitude}") }
    below = y
  }
}
