# Reads That Skip the Log

A service directory, replicated with Raft, that answers lookups without logging them. The leader
notes its commit position, has a majority confirm that it still leads, and releases the waiting
lookups once that position is applied. Lookups that arrive during a check share the next one, and
followers borrow the leader's checks to answer from their own copies.

The command runs a script on a simulated cluster. It prints each answer with the check that
justified it, and the messages that batching saved.

## Running it

    stet build
    tmp/main examples/batching.txt            # 1,001 lookups share two checks
    tmp/main examples/deposed.txt             # a leader is cut off while an address changes
    tmp/main --seed 7 < examples/waiting.txt  # a new leader and a slow follower hold lookups
    tmp/main examples/continents.txt          # a slow network, with timeouts to suit it
    tmp/main examples/power.txt               # every node crashes at once
    tmp/main examples/site.txt                # checks that stay at the main site cost half as much

The second prints this, among other lines. Check 2.1 is the first check of term 2.

        70ms  n3 acknowledges api = 10.0.0.2
        80ms  n1 is asked for api (10 times)
        80ms  n1 starts check 1.1 at commit position 2
       180ms  -- the network heals
       205ms  n1 learns that term 1 is over, and steps down
       225ms  n1 answers api = 10.0.0.2 [asked at 80ms, check 2.2, entry 4 applied] (10 times)

    Check  Leader  Position  Confirmed by  Messages  Lookups  Saved
    1.1    n1             2  no majority         14        0      0
    2.1    n3             4  n3 n4 n5             6      100    792
    2.2    n3             4  n1 n2 n3             8       10     90

"Saved" is how many more messages it would take for each lookup to repeat its check alone, counting
a request and a grant for each lookup at a follower. With faults, or with delays over a sixth of the
time between heartbeats (8ms by default), it's an estimate, and can be out either way.

- It leaves out checks that answered nothing, and requests and grants that were sent again. With
  three nodes and `delay 30ms`, ten lookups at a follower show 54 saved, and really save 72.
- It supposes that each lookup's own check would have met the same faults as the shared one. If a
  brief partition catches only the shared check, ten lookups can show 72 saved, and really save 32.

The same script and seed always give the same run. The exit code is 1 for a mistake in the script, 2
for a wrong option or a file that can't be read, 3 if output was lost, and 102 if memory ran out. A
closed pipe gives 141.

## Scripts

A script has one command on each line. A `#` at the start of a line or after white space starts a
comment, and elsewhere it's part of its word, as in `http://h/app#v2`. Time passes only during a
`wait`, and for one more second after the last line.

| Command | What it does |
|-|-|
| `nodes 5` | Makes the nodes n1 to n5. It has to come first. The default is 3. |
| `register api 10.0.0.1 [at n1]` | Sets a service's address. Without `at`, it goes to the latest leader. |
| `lookup api [at n2] [times 100]` | Asks for an address. Without `at`, it goes to the latest leader. |
| `wait 20ms`, `wait 2s` | Lets the cluster run. |
| `partition n1 n2 \| n3` | Cuts these groups off. The nodes that aren't named make one more group. |
| `heal` | Ends the partition. |
| `campaign n3` | Has a node stand for election now, without waiting for its timeout. It does nothing to a leader. |
| `pause n2`, `resume n2` | Stops a node from applying committed entries, or lets it go on. |
| `crash n2` | Takes a node down, and loses the lookups that are waiting there. |
| `restart n2` | Brings a node back as a follower. One that's up crashes first. |
| `delay 1ms [to 20ms]` | Sets how long a message takes. The default is 5ms. |
| `loss 10%`, `duplicate 10%` | Loses or repeats messages at random. |
| `heartbeat 600ms` | Has heartbeats fall at each multiple of this time on the run's clock. The default is 50ms. |
| `election 2s [to 4s]` | Sets the silence after which a node campaigns, and starts every node's timer again. Each timeout is drawn from the range. The default is 150ms to 300ms. |
| `probe n1 n2 n3`, `probe all` | Has checks probe just these nodes, or every node, which is the default. |

### Limits

A cluster may have at most 10,001 nodes. A script may ask for at most 10,000,000 lookups in all,
counting every `lookup` line, whatever becomes of it. More is a mistake in the script, so nothing
runs, and the message names the limit and the line that first goes over it.

A run within the limits can still run out of memory, since all of it is kept there. Ten million
lookups take about 4 GB, and so can thousands of nodes that campaign at once. The command then prints
no report. It prints "The program ran out of memory" and a stack trace on standard error, and exits
with 102, unless the operating system kills it first.

### Crashes

A node that crashes keeps its term, its vote and its whole log. It forgets its role, who leads, its
commit position, its addresses, and its checks, requests and grants. While it's down it does nothing,
refuses its clients and misses the messages that arrive. A command with no `at` goes to a node that's
up, if there is one. After a restart, a node learns the commit position and applies its log again, so
a lookup there may wait for a heartbeat.

In examples/power.txt, the power fails just after n1 has logged a registration. It prints this, among
other lines.

        30ms  n1 acknowledges api = 10.0.0.1
        62ms  n1 logs db = 10.0.0.9 as entry 3
        62ms  -- n1 crashes
        62ms  -- n2 crashes
        62ms  n2 loses a lookup for api [asked at 60ms] (3 times)
        62ms  -- n3 crashes
        62ms  n1 refuses a lookup for api, as it's down (1,000 times)
      5062ms  -- n1 restarts in term 1, with its log up to entry 3
      5062ms  -- n2 restarts in term 1, with its log up to entry 2
      5102ms  n1 answers api = 10.0.0.1 [asked at 5062ms, check 2.1, entry 4 applied]
      5107ms  n2 answers db = 10.0.0.9 [asked at 5062ms, check 2.1, entry 4 applied]

    Never acknowledged
        62ms  db = 10.0.0.9 at n1

    Answered 2 lookups with 1 check.
    Crashes cost 1,003 lookups (3 lost, 1,000 refused).

The acknowledged address survives, as it must. The other was never acknowledged, but took effect all
the same. Lost and refused lookups aren't listed as never answered, and save nothing.

### Choosing the nodes to probe

A check needs replies from only a majority. After `probe`, a leader sends its probes to the listed
nodes, and still confirms its own check for free, listed or not. The others still vote, get entries
and heartbeats, and borrow checks. The list outlasts crashes and changes of leader.

examples/site.txt asks five nodes for 100 lookups, and does so again after `probe n1 n2 n3`. The
second check takes 4 messages in place of 8.

    Check  Leader  Position  Confirmed by  Messages  Lookups  Saved
    1.1    n1             2  n1 n2 n3             8      100    990
    1.2    n1             2  n1 n2 n3             4      100    594

The list's saving shows under "Messages". "Saved" is still what batching saved, so it falls too.

- The price is that a check may wait for a listed node that's down or cut off, though the other nodes
  could have made a majority. Its lookups wait until that node is back, or the list is changed.
- Each `probe` replaces the last, and sends nothing. A running check keeps its confirmations, and those
  on their way, and uses the new list when its probes are next sent again.
- A list is too short if the listed nodes and the leader make no majority, whatever confirmations a
  check already has. It isn't refused. While it's too short, probes go to every node that hasn't
  confirmed the check, as after `probe all`. So on five nodes, `probe n1 n2` saves nothing while n1
  leads, but is followed while n3 does.

A check that starts while the list is too short says so. Nothing more is printed for a check if the
list changes while it runs.

        30ms  n1 starts check 1.1 at commit position 1, and probes every node, as the list is too short

### Choosing the timeouts

The defaults suit delays of up to 8ms, and don't follow `delay`. For a slower network, start from its
longest delay.

- Make `heartbeat` at least six times that delay. A follower's request can take that long: one delay
  to reach the leader, two for a check that's already running, two for its own and one for the grant.
  With less, probes and requests may be repeated though they weren't lost.
- Make the shortest `election` time at least three heartbeats, so that one lost heartbeat doesn't
  start an election. Make the longest twice the shortest, so that nodes seldom campaign together.
  Hundreds of nodes need a wider range.

examples/continents.txt answers its lookups in 560ms, with these settings:

    delay 140ms
    heartbeat 900ms
    election 3s to 6s

A follower's lookup can take up to twelve delays, even with no faults and a leader in place. A
follower has one request out at a time, so a lookup may wait six delays for an earlier request, and six
more for its own. A leader's lookup can take four. The run still stops one second after the last
line, so end with a `wait` if the answers need longer.

Use `campaign` to get a first leader without waiting for a timeout. Settings that work badly together
are allowed. They can waste messages or leave lookups unanswered, but never give an old address.

## What's proved

These rules hold in every run of the command, whatever its script and seed. That means any number of
nodes, any timing, any loss, repetition or reordering of messages, any probe lists, and any crashes,
even of every node at once.

**Lookups**

- A lookup reflects every registration that was acknowledged before it began. It gets that address
  or one that was committed later, whichever node answers.
- Once an address has been given in an answer, no lookup that begins later gets an older one.
- Every address that's given is committed, and is one that a client registered for that service.
- Every answer is to a lookup that was asked at that node, for that service.
- A node that's down refuses a lookup. Any other lookup is exactly one of these: answered once, lost
  once, or still waiting. It's lost just when its node crashes while it's waiting.
- Lookups and checks add nothing to the log.

**Checks**

- No lookup is answered until a majority has confirmed its check, and the node has applied the log
  as far as that check noted.
- A lookup never relies on a check that started, or a confirmation that was sent, before it arrived.
  That holds even when messages are sent again, or the node has restarted.
- A new leader starts no check and answers no lookup until it has committed an entry in its own term.
- A leader starts a check only if it covers a lookup that no earlier check of that term covered. The
  check may still answer nothing, as when it fails or its lookups are lost in a crash.
- A check starts once, and notes its leader's commit position. The nodes that it names are a
  majority, and each of them did confirm it.
- A check probes just the listed nodes, or every node if they and the leader make no majority. It
  skips those that have already confirmed it.
- A check that starts reports that the list is too short just when it is.
- The nodes that are probed, with the leader and those that have confirmed, are always enough for a
  majority. That counts nodes that are down or cut off, so a check may still wait.

**The log and its leaders**

- An acknowledged registration is never lost. It stays in the logs of a majority, of every leader of
  that term or a later one, and of every node that has committed that far.
- No two nodes commit different entries at one position, and a node never loses or overwrites an
  entry that it has committed.
- No term has two leaders. A leader reports stepping down just when it does, unless it crashes.
- A crash keeps a node's term, vote and log, and sends nothing. The node comes back as a follower
  that knows neither the leader nor the commit position. It does nothing while it's down.

**What the report is made from**

- The run's history has exactly the nodes' events, in order.
- Every message from one node to another is counted once: for its check, for borrowing or for the
  log. A reply counts with the message that caused it, except that grants count as borrowing.

**Scripts**

- No script that's accepted has more than 10,001 nodes or 10,000,000 lookups.
- `campaign` changes nothing if its node leads or is down, and nor does `crash` if its node is down.

### Where the proofs stop

- They say what never happens, and not that anything does. A cluster that never answered would meet
  them.
- Apart from the two rules on scripts, they start at what a node is told to do. Reading the script
  and carrying it out are only tested. That includes accepting a script that's within the limits,
  sending a lookup to the right node, crashing the right node, and giving a leader the latest probe
  list.
- They end at the history and the counts. The times, the printed text and its arithmetic, such as
  "Saved", are only tested.
- They say which nodes are probed. When probes are repeated, and that a node gets just one each
  time, are only tested.
- They assume that disks never fail, that a crash comes between two of a node's steps, that the
  membership is fixed, and that the network neither forges nor alters a message. All of that is so
  in the simulator.
- They assume that a node's count of lookups outlasts a crash, so that an old grant can't cover a new
  lookup. A real node would have to keep that count on disk, or restart it above any that it may have
  used.
- They don't rule out the program stopping with an error. Overflow and some indexes are checked as it
  runs, and so is the report's finding of each answer's lookup and check.

### What's only tested

- Once every node is up and the faults end, every waiting lookup is answered, and the last leader
  acknowledges all that it took. This is tested on drawn runs of 1 to 6 nodes, with and without
  crashes and probe lists, which end with delays of at most 5ms and the default timeouts.
- Nothing is acknowledged twice, though a restarted node applies its log again. This is tested on the
  same runs.
- A list that's too short for every leader gives the same checks, answers and costs as `probe all`.
  While a list is too short, a leader's lookup is answered once any majority can reply. Both are
  tested on drawn runs of 4 to 7 nodes.
- The report is true. On drawn runs with faults, crashes and probe lists, the text is read back. Its
  timeline, "asked at" times, order of lost lookups and two lists of unfinished work are checked
  against the script and the rules, and its table and totals against the timeline and the counts.
- "Saved" is compared with real unbatched runs. It's exact on steady networks of 1 to 7 nodes with
  delays of up to 8ms, also with a minority cut off, or with a fixed delay and every message repeated.
  Through drawn faults, it's never overstated if all of a run's lookups come in one burst at one node.
- On steady networks of 1 to 7 nodes with any one probe list, a check costs two messages for each
  other node that it probes, and "Saved" is exact.
- With timeouts chosen as above, a leader keeps its place, nothing is repeated for a lookup and "Saved"
  is exact. This is tested on drawn networks of 1 to 7 nodes, with delays of up to 200ms and no faults.
- With the same timeouts and a leader in place, a lookup takes at most twelve delays, or four at the
  leader. This is tested on drawn networks of 2 to 7 nodes, with delays of up to 100ms and no faults.
- A leader that's asked again for lookups that it has granted sends its latest grant at once.
- Work that's waiting doesn't slow a run down, and a follower that's behind is sent one copy of what
  it missed, unless more is lost or reordered. One that has restarted may be sent the whole log.
- Scripts are read and carried out as described above, the network has the faults and the nodes have
  the timeouts and the crashes that they ask for, and the exit codes are right.

## Where things are

- src/node.stet and src/node/ are a node, with no clock or network. Start at src/node/reads.stet.
- src/checks.stet batches a leader's checks and keeps its latest grants, and src/lookups.stet holds a
  node's waiting lookups.
- src/network.stet and src/simulation.stet run the cluster, and src/traffic.stet counts its messages.
- src/script.stet reads the input, and src/timeline.stet and src/savings.stet write the report.
- src/rules.stet and src/rules/ say what a node may do, and src/probing.stet says where a check's
  probes have to go. src/node.stet is proved to obey both.
- src/safety.stet has the theorems that follow from the rules, and src/safety/ has their lemmas.
  src/simulation.stet proves that they apply to every run of the command.
- src/drawn.tests draws runs with faults and crashes. src/audit.tests checks their events, and
  src/timeline_audit.tests and src/table_audit.tests check what's printed.
