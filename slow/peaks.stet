// Measures each load's peak memory in a process of its own, with kinds and prices and without.
// That depends on the allocator and the machine, so it's run by hand, on Linux:
//
//   stet build slow/peaks.stet -o tmp/peaks && tmp/peaks

import exec
import unix { Process }
import /test/support/loads { Load, most_times_larger }

// Runs this program again, for just one load.
fn peak_of(load: Load, is_plain: Bool) -> Int {
  printed = exec.output(exec.any_command(["/proc/self/exe", load.name, "{is_plain}"]))
  printed.trim().to_int() else panic("a run prints its peak")
}

fn print_peak(load: Load, is_plain: Bool) {
  maps = load.maps(is_plain)
  :ok(_, _, peak) = Process.resource_usage() else panic("the peak can't be read")
  if maps.is_empty() { panic("a load makes a map") }
  Console.print("{peak}")
}

fn main() {
  if Env.args() is [name, is_plain] {
    return print_peak(Load.from_name(name) else panic("no such load"), is_plain == "true")
  }

  var too_large = List<Load>()
  for load in Load.all {
    (peak, plain) = (peak_of(load, is_plain: false), peak_of(load, is_plain: true))
    times = (F64(peak) / F64(plain)).to_fixed(1)
    Console.print("{load}: {peak >> 20} MB against {plain >> 20} MB, which is {times} times")
    if peak > most_times_larger * plain { too_large.push(load) }
  }

  if not too_large.is_empty() {
    panic("kinds and prices take too much memory in {too_large}")
  }
}
