#!/bin/sh
# Runs large scripts with crashes through the built program.
set -eu
. "$(dirname "$0")/helpers.sh"

# Prints the numbers in the report's line that starts with these words.
numbers() { grep "^$1" out | tr -d , | tr -c '0-9' ' '; }

# A million lookups and 50,000 registrations, while nodes go down in turn and the power fails.
million_lookups '
  node = "n" (1 + int(i / 1000) % 5)
  if (i % 1000 == 200) print "crash " node
  if (i % 1000 == 600) print "restart " node
  if (i % 10000 == 9900) for (n = 1; n <= 5; n++) print "restart n" n
  register()
' > script
echo 'wait 2s' >> script
run "nodes that go down in turn"
set -- $(numbers Answered) $(numbers 'Crashes cost')
answered=$1 lost=$4 refused=$5
[ "$refused" = 80000 ]
[ "$lost" -gt 0 ]
[ $((answered + lost + refused)) = 1000000 ]

# One crash loses a million lookups. After that, restarts cost nothing for the size of the log.
awk 'BEGIN {
  print "campaign n1\nwait 30ms"
  for (i = 0; i < 200000; i++) print "register service" i, "address" i
  print "wait 30ms\nlookup api at n2 times 1000000"
  for (i = 0; i < 200000; i++) print "restart n2"
  print "lookup service199999 at n2"
}' > script
run "many restarts"
grep -q '^Crashes cost 1,000,000 lookups (1,000,000 lost, 0 refused)' out
grep -q 'n2 answers service199999 = address199999' out
