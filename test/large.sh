#!/bin/sh
# Runs a million lookups and 50,000 registrations through the built program, with partitions.
set -eu

awk 'BEGIN {
  print "nodes 5\ndelay 1ms to 9ms\nloss 2%\nduplicate 2%\nwait 1s"
  for (i = 0; i < 50000; i++) {
    if (i % 5000 == 1000) print "partition n" (1 + int(i / 5000) % 5)
    if (i % 5000 == 4000) print "heal"
    print "register service" i % 100, "address" i
    print "lookup service" i % 97, "at n" (1 + i % 5), "times 20\nwait 1ms"
  }
  print "wait 2s"
}' > script

"$PROGRAM" script > out
grep -q '^Answered 1,000,000 lookups' out
