#!/bin/sh
# Work that can't go on yet mustn't slow down the rest of a run. Each run here takes a second or so,
# but would take minutes if the waiting work were looked at in every simulated millisecond.
set -eu
. "$(dirname "$0")/helpers.sh"

# Causes a fault, repeats some work 100,000 times, ends the fault and expects every answer.
run_with_backlog() {
  awk -v fault="$1" -v work="$2" -v cure="$3" 'BEGIN {
    print "nodes 5\ncampaign n1\nwait 30ms\n" fault
    for (i = 0; i < 100000; i++) print work "\nwait 10ms"
    print cure "\nwait 2s"
  }' > script

  run "a backlog after: $1" 30
  grep -q '^Answered 100,000 lookups' out
}

run_with_backlog 'pause n2\nregister api a\nwait 20ms' 'lookup api at n2' 'resume n2'
run_with_backlog 'pause n1' 'register api a\nlookup api' 'resume n1'
run_with_backlog 'partition n2' 'register api a\nlookup api at n2' 'heal'
run_with_backlog 'partition n1 n2' 'register api a at n1\nlookup api at n1' 'heal'
run_with_backlog 'campaign n2\nwait 11ms\nloss 100%' 'lookup api at n2' 'loss 0%'

# Hasty heartbeats have one grant sent 100,000 times, while a million later lookups are waiting.
cat > script <<END
campaign n1
wait 30ms
delay 100s
heartbeat 1ms
election 1000s
lookup api at n2
wait 400s
lookup api at n2 times 1000000
wait 400s
END
run "repeated grants" 30
grep -q '^Answered 1,000,001 lookups with 2 checks' out
