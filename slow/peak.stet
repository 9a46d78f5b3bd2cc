// Prints the peak memory of one load in bytes, for slow/peaks.sh. With no arguments, it lists the
// loads.
//
//   peak [LOAD (plain | detailed)]

import unix { Process }
import /test/support/loads { Load }

fn main() {
  [name, way] = Env.args() else {
    for load in Load.all { Console.print(load.name) }
    return
  }

  load = Load.from_name(name) else panic("no such load")
  maps = load.maps(is_plain: way == "plain")
  :ok(_, _, peak) = Process.resource_usage() else panic("the peak can't be read")
  if maps.is_empty() { panic("a load makes a map") }
  Console.print("{peak}")
}
