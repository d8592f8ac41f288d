# Notes

## Open questions about the spec
None.

## Rules that must always hold
They hold whichever nodes crash, even all at once, and whichever nodes `probe` lists.

1. A lookup reflects every registration that was acknowledged, and every address that was answered,
   before it began, whichever node answers it and whatever the timeouts are. So a deposed leader
   never returns an old address.
2. A lookup is answered only once a majority has confirmed its check, and the node that answers has
   applied the log as far as that check noted. It never relies on a check that started before it
   arrived, even through a grant that's sent again, or that was meant for a lookup that a crash lost.
3. A new leader answers nothing until it has committed an entry in its own term, not even a lookup
   that was granted before it became the leader.
4. An acknowledged registration is never lost or acknowledged again, no term has two leaders, and no
   two nodes commit different entries at one position.
5. A lookup adds nothing to the log.
6. Every lookup is exactly one of these: answered once by the node that was asked, lost in that
   node's crash, refused by a node that's down, or still waiting. Nothing else is answered, and any
   address that's given is one that a client registered for that service.
7. The position and the majority that are shown for a check are the ones that it really had, and the
   messages are the ones that were really sent for it.
8. A leader starts a check only if it covers a lookup that no earlier check of that term covered.
9. Once every node is up and the faults end, every waiting lookup is answered.
10. While the `probe` list is too short, a check sends just the probes that it would after `probe all`.
11. A script that's over the limit on nodes or on lookups prints no report, and exits with 1.

## Other rules that a user would notice

### Clients
- A refused registration is in no list or total, whether its node was down or didn't lead.
- A registration is acknowledged when the leader that took it applies it. If that leader is deposed
  or crashes first, it's listed as never acknowledged, and may or may not have taken effect.
- A lookup never times out.
- "Isn't registered" is an answer like any other, and needs a check.

### Elections
- A leader that's cut off counts as a leader, even for `campaign`, until it hears of a later term. A
  follower that's cut off keeps campaigning, so its return forces an election.

### Checks and messages
- A follower's request, or a check's probes, are sent again once they've gone unanswered for a whole
  heartbeat interval. Whether the `probe` list is too short is judged each time that probes are sent.
- A leader ignores a request whose lookups its running check all covers. Otherwise, if it has granted
  them all in this term, it at once sends that node's latest grant again, unchanged. That counts as a
  message to borrow, and prints no line. Any other request waits for the next check.
- A check's messages are its probes and the replies to them, whether those confirm it or reject it.
  Every message is counted when it's sent, even if it's lost, but a node's messages to itself are free.

### Faults
- A partition replaces the one before it, and also drops messages that were already on their way,
  even if it ends before they're due.
- A node's messages still arrive after it crashes. One to it is lost only if it arrives while the
  node is down. A command comes before the messages that are due in the same millisecond.
- `pause`, `resume` and partitions apply to a node that's down, and outlast a crash.
- Nobody is told of a crash or a restart, so a request from before it may start a check that answers
  nothing.
- A leader that crashes prints no line about stepping down, and its running check stays at "no
  majority". A crash's lost lookups are printed straight after it, in the order they arrived.
- The "Crashes cost" line is printed if any node crashed, even if that cost no lookups.

### Scripts
- A setting that's the same as before is still printed and carried out, so `election` starts the
  timers again. `probe` names its nodes even if it lists them all.
- Only ASCII white space separates words, so a `#` after a no-break space starts no comment.
- The number in a time has to fit in 32 bits, and every millisecond of a `wait` is simulated.
