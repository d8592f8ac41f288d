# Notes

## Open questions about the spec
- **Can nodes crash?** SPEC.md names only partitions, so nodes never lose their memory and the
  membership is fixed. A restart would have to keep the term, the vote, the log and the count of
  lookups, or an old grant could be taken to cover a new lookup.

## Rules that must always hold
1. A lookup reflects every registration that was acknowledged before it began, whichever node
   answers it and whatever the timeouts are. So a deposed leader never returns an old address.
2. A lookup never relies on a check that started before it arrived, even through a grant that's sent
   again.
3. A new leader answers nothing until it has committed an entry in its own term.
4. No lookup is answered until a majority has confirmed its check, and the node that answers has
   applied the log as far as that check noted.
5. An acknowledged registration is never lost, and no two nodes commit different entries at one
   position.
6. A lookup adds nothing to the log.
7. A lookup waits until the node that was asked answers it, once. Nothing else is answered, and any
   address that's given is one that a client registered for that service.
8. The position and the majority that are shown for a check are the ones that it really had.
9. A leader starts a check only if it covers a lookup that no earlier check of that term covered.

## Other rules that a user would notice
- A cluster starts with no leader. A node campaigns after an election timeout without hearing from
  one. Only `heartbeat` and `election` change the timeouts, and they allow settings that work badly
  together.
- `heartbeat` doesn't restart anything: heartbeats fall at the multiples of its time on the run's
  clock. `election` starts every node's timer again, even if the range is the same as before.
- A leader that's cut off steps down only when it hears of a later term. A follower that's cut off
  keeps campaigning, so its return forces an election. `campaign` does nothing to a leader.
- A lookup never times out. One that's still waiting at the end is listed as never answered, and the
  exit code is still 0.
- "Isn't registered" is an answer like any other, and needs a check.
- Rule 3 also holds back a lookup that was granted before its node became the leader.
- A node that doesn't lead refuses a registration, and doesn't forward it.
- A registration is acknowledged when the leader that took it applies it. If that leader is deposed
  first, it's listed as never acknowledged, and may or may not have taken effect.
- With no `at` and no leader, a command goes to n1.
- A partition replaces the one before it, and also drops messages that were already on their way,
  even if it ends before they're due.
- A probe or a request that's unanswered for a whole heartbeat interval is sent again. Messages are
  counted when they're sent, even if they're lost, and a node's messages to itself are free.
- A leader ignores a request whose lookups its running check all covers. Otherwise, if it has granted
  them all in this term, it at once sends that node's latest grant again, unchanged. That counts as a
  message to borrow, and prints no line. Any other request waits for the next check.
- A check's messages are its probes and the replies to them, whether those confirm it or reject it.
- Only ASCII white space separates words, so a `#` after a no-break space starts no comment.
- A number in a script has to fit in 32 bits, and nothing else limits a run. It's kept in memory, at
  about 400 bytes a lookup, and every millisecond of a `wait` is simulated.
