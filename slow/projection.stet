// Checks two things for every latitude there is, since rounding could break either at a single
// place. A step north never moves down the map, which a viewport relies on. And an estimated row
// is as close as `locate` takes it to be.

import ../grid { y_of }
import ../locate { estimated_y, max_error, table_limit }
import ../position { quarter_turn }

fn main() {
  var below = y_of(-quarter_turn), worst_error = 0
  for latitude in -quarter_turn + 1..=quarter_turn {
    y = y_of(i32(latitude))
    if y > below { panic("the projection turns back at {latitude}") }
    below = y

    if -table_limit <= latitude <= table_limit {
      worst_error = max(worst_error, (estimated_y(i32(latitude)) - y).abs())
      if worst_error > max_error { panic("the estimate is out by {worst_error} at {latitude}") }
    }
  }

  Console.print("The worst estimate is out by {worst_error}.")
}
