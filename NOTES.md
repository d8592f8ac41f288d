# Notes

## Open questions about the spec
None.

## Rules that must always hold
They hold whichever nodes crash, even all at once, and whichever nodes `probe` lists.

1. A lookup reflects every registration that was acknowledged, and every address that was answered,
   before it began, whichever node answers it and whatever the timeouts are. So a deposed leader
   never returns an old address.
2. A lookup never relies on a check that started before it arrived, even through a grant that's sent
   again, or that was meant for a lookup that a crash lost.
3. A new leader answers nothing until it has committed an entry in its own term.
4. No lookup is answered until a majority has confirmed its check, and the node that answers has
   applied the log as far as that check noted.
5. An acknowledged registration is never lost or acknowledged again, no term has two leaders, and no
   two nodes commit different entries at one position.
6. A lookup adds nothing to the log.
7. Every lookup is exactly one of these: answered once by the node that was asked, lost in that
   node's crash, refused by a node that's down, or still waiting. Nothing else is answered, and any
   address that's given is one that a client registered for that service.
8. The position and the majority that are shown for a check are the ones that it really had, and the
   messages are the ones that were really sent for it.
9. A leader starts a check only if it covers a lookup that no earlier check of that term covered.
10. Once every node is up and the faults end, every waiting lookup is answered.
11. While the `probe` list is too short, a check sends just the probes that it would after `probe all`.
12. A script that's over the limit on nodes or on lookups prints no report, and exits with 1.

## Other rules that a user would notice
- A cluster starts with no leader. A node campaigns after an election timeout without hearing from
  one. Only `heartbeat` and `election` change the timeouts, and they allow settings that work badly
  together, with no warning.
- `heartbeat` doesn't restart anything: heartbeats fall at the multiples of its time on the run's
  clock. `election` starts every node's timer again, even if the range is the same as before.
- A leader that's cut off steps down only when it hears of a later term. A follower that's cut off
  keeps campaigning, so its return forces an election.
- `campaign` does nothing to a leader, even one that's cut off. With any seed, a script prints the
  same with such a line as without it.
- A lookup never times out. One that's still waiting at the end is listed as never answered, and the
  exit code is still 0.
- "Isn't registered" is an answer like any other, and needs a check.
- Rule 3 also holds back a lookup that was granted before its node became the leader.
- A node that doesn't lead refuses a registration, and doesn't forward it. That's in no list or total.
- A registration is acknowledged when the leader that took it applies it. If that leader is deposed
  or crashes first, it's listed as never acknowledged, and may or may not have taken effect.
- With no `at` and no leader that's up, a command goes to the lowest-numbered node that's up, or
  else to n1.
- A leader that crashes prints no line about stepping down, and its running check stays at "no
  majority". A crash's lost lookups are printed straight after it, in the order they arrived.
- `crash` and `campaign` do nothing to a node that's down, and print nothing. A registration that it
  refuses is in no list or total. `pause`, `resume` and partitions apply to it, and outlast a crash.
- A node's messages still arrive after it crashes. One to it is lost only if it arrives while the
  node is down. A command comes before the messages that are due in the same millisecond.
- Nobody is told of a crash or a restart. So a request from before it may start a check that answers
  nothing, and a restarted node may not learn the commit position until the next heartbeat.
- The "Crashes cost" line is printed if any node crashed, even if that cost no lookups.
- A partition replaces the one before it, and also drops messages that were already on their way,
  even if it ends before they're due.
- A request that's unanswered for a whole heartbeat interval is sent again. So are a check's probes,
  to the nodes that haven't confirmed it and are listed by then, or to all of those that haven't if
  the list is too short. Messages are counted when they're sent, even if they're lost, and a node's
  messages to itself are free.
- Whether a `probe` list is too short is judged each time a check's probes are sent. A listed node
  counts even if it's down or cut off.
- `probe` prints its line even if the list is the same as before, and names the nodes even if it
  lists them all.
- A leader ignores a request whose lookups its running check all covers. Otherwise, if it has granted
  them all in this term, it at once sends that node's latest grant again, unchanged. That counts as a
  message to borrow, and prints no line. Any other request waits for the next check.
- A check's messages are its probes and the replies to them, whether those confirm it or reject it.
- Only ASCII white space separates words, so a `#` after a no-break space starts no comment.
- The number in a time has to fit in 32 bits, and every millisecond of a `wait` is simulated.
