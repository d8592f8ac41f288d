#!/bin/sh
# Runs large scripts with probe lists through the built program.
set -eu
. "$(dirname "$0")/helpers.sh"

# A million lookups through faults, while the list keeps changing and is often too short.
million_lookups '
  partition_in_turn()
  list = ""
  for (n = 0; n < 5; n++) if (int((1 + i % 31) / 2 ^ n) % 2) list = list " n" (n + 1)
  print "probe" list
' > script
printf 'probe n1\nwait 2s\n' >> script
run "a list that keeps changing"
grep -q '^Answered 1,000,000 lookups' out

# In a cluster of 10,001, each check probes the 5,000 other nodes that it needs, and they all reply.
awk 'BEGIN {
  printf "nodes 10001\nelection 100s\nheartbeat 100s\ncampaign n1\nwait 30ms\nprobe"
  for (n = 10001; n > 5001; n--) printf " n%d", n
  for (i = 0; i < 10; i++) printf "\nlookup api\nwait 20ms"
}' > script
run "a long list"
grep -q '^Lookups took 100,000 messages' out
