#!/bin/sh
# Runs large scripts with probe lists through the built program.
set -eu

run() {
  timeout 60 "$PROGRAM" script > out || { echo "failed or took too long with $1"; exit 1; }
}

# A million lookups through faults, while the list keeps changing and is often too short.
awk 'BEGIN {
  print "nodes 5\ndelay 1ms to 9ms\nloss 2%\nduplicate 2%\nwait 1s"
  for (i = 0; i < 50000; i++) {
    if (i % 5000 == 1000) print "partition n" (1 + int(i / 5000) % 5)
    if (i % 5000 == 4000) print "heal"
    list = ""
    for (n = 0; n < 5; n++) if (int((1 + i % 31) / 2 ^ n) % 2) list = list " n" (n + 1)
    print "probe" list
    print "lookup service" i % 97, "at n" (1 + i % 5), "times 20\nwait 1ms"
  }
  print "probe n1\nwait 2s"
}' > script
run "a list that keeps changing"
grep -q '^Answered 1,000,000 lookups' out

# In a cluster of 10,001, each check probes the 5,000 other nodes that it needs, and they all reply.
awk 'BEGIN {
  printf "nodes 10001\nelection 100s\nheartbeat 100s\ncampaign n1\nwait 30ms\nprobe"
  for (n = 10001; n > 5001; n--) printf " n%d", n
  for (i = 0; i < 10; i++) printf "\nlookup api\nwait 20ms"
}' > script
run "a long list"
grep -q '^Lookups took 100,000 messages' out
