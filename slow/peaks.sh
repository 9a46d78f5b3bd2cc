#!/bin/sh
# Measures each load's peak memory in a process of its own, with kinds and prices and without. That
# depends on the allocator and the machine, so it's run by hand, from the package's folder.
# When it was last run, the worst loads took about three times as much with them.
set -e
stet build slow/peak.stet -o tmp/peak
loads=$(tmp/peak)
status=0
for load in $loads; do
  detailed=$(tmp/peak "$load" detailed)
  plain=$(tmp/peak "$load" plain)
  echo "$load: $((detailed >> 20)) MB against $((plain >> 20)) MB"
  if [ "$detailed" -gt $((4 * plain)) ]; then
    echo "  which is over four times as much"
    status=1
  fi
done

exit $status
