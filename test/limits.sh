#!/bin/sh
# Runs scripts that are just within the limits through the built program.
set -eu
. "$(dirname "$0")/helpers.sh"

printf 'nodes 10001\nelection 100s\n' > script
run "the most nodes" 120
diff - out <<END
Timeline
     0ms  -- nodes campaign after 100000ms of silence

Answered 0 lookups with 0 checks.
Lookups took 0 messages (0 for checks, 0 to borrow them).
Batching saved 0 of the 0 that they'd have taken.
Elections, entries and heartbeats took 0 messages.
END

cat > script <<END
nodes 10001
election 100s
campaign n1
lookup api times 6000000
lookup db at n10001 times 4000000
END
run "the most nodes and the most lookups" 120
grep -q '^Answered 10,000,000 lookups' out
