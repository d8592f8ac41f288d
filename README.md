# Reads That Skip the Log

This program simulates a service directory that's kept on several nodes. Clients register the
address of a service, and look it up. You write a script of registrations, lookups and faults, and
the program reports each answer, why it was safe to give, and how many messages it took. Use it to
see how a cluster can answer lookups cheaply without ever giving an old address.

## How it works

The nodes follow Raft. They elect a *leader*, and the others are its *followers*. Each election starts
a new, numbered *term*. The leader writes each registration as an *entry* in a *log*, which it copies
to the followers, and it sends them regular *heartbeats* so that they don't elect another. Once a
majority of the nodes hold the entry, the leader *commits* it. The number of the last committed entry
is the *commit position*. Each node *applies* the committed entries to its own copy of the directory,
and the leader then *acknowledges* the registration to its client.

A leader can't simply answer a lookup from its copy, because it may have been cut off and replaced
without knowing it. Writing every lookup to the log would be safe, but would swamp the log. So the
leader runs a *check*, which asks the other nodes whether it still leads:

1. The leader notes its commit position.
2. It sends a message, called a *probe*, to the other nodes.
3. Once a majority, counting the leader, has confirmed that it still leads, the waiting lookups are
   answered from a copy that has applied the log as far as the noted position.

Lookups that arrive during a check share the next one, which is called *batching*. A follower
*borrows* the leader's checks. It sends a *request*, gets the noted position back in a *grant*, and
answers from its own copy.

## Running it

Build the program, and give it a script, either as a file or on standard input.

    stet build
    tmp/main examples/first.txt

That script uses the default cluster of three nodes, which are named n1, n2 and n3.

    # Elect a leader, register an address, and ask a follower for it 100 times.
    campaign n1
    wait 20ms
    register api 10.0.0.1
    wait 20ms
    lookup api at n2 times 100

This is its whole report.

    Timeline
         0ms  n1 campaigns for term 1
        10ms  n1 leads term 1
        20ms  n1 logs api = 10.0.0.1 as entry 2
        20ms  n1 commits entry 1 in its own term, and may now answer
        30ms  n1 acknowledges api = 10.0.0.1
        40ms  n2 is asked for api (100 times)
        45ms  n1 starts check 1.1 at commit position 2
        55ms  n1 has check 1.1 confirmed by n1 n2
        60ms  n2 answers api = 10.0.0.1 [asked at 40ms, check 1.1, entry 2 applied] (100 times)

    Check  Leader  Position  Confirmed by  Messages  Lookups  Saved
    1.1    n1             2  n1 n2                4      100    594

    Answered 100 lookups with 1 check.
    Lookups took 6 messages (4 for checks, 2 to borrow them).
    Batching saved 594 of the 600 that they'd have taken.
    Elections, entries and heartbeats took 96 messages.

The timeline says what each node did, and when. Entry 1 is an empty one, which a new leader has to
commit before it may answer. Check 1.1 is the first check of term 1.

The table has a row for each check. This one took two probes and two replies, and n2 took two more
messages to borrow it. One by one, the 100 lookups would have taken 600 messages, so batching saved
594. If a run ends with work unfinished, the report lists it under "Never answered" and "Never
acknowledged".

**A cluster starts with no leader, so a `register` before the first election is refused.** Only a
leader takes a registration, and a refused one isn't forwarded or tried again. So begin with
`campaign` and a `wait`, as this script does, or wait for a node to time out and campaign by itself.
A lookup that comes before the first election isn't refused, and waits for a leader.

The same script and seed always give the same run. `--seed 7` chooses other election timeouts and
network faults than the default seed, which is 1.

The other scripts in examples/ each show one thing.

| Script | What it shows |
|-|-|
| batching.txt | Two checks answer 1,001 lookups. |
| deposed.txt | A leader is cut off while an address changes, and never gives the old one. |
| waiting.txt | A new leader and a slow follower hold lookups back. |
| power.txt | Every node crashes at once, and the acknowledged address survives. |
| site.txt | Checks that stay at the main site cost half as much. |
| continents.txt | A slow network answers, with timeouts that suit it. |

### Exit codes

| Code | What it means |
|-|-|
| 0 | The script ran, even if some lookups were never answered. |
| 1 | The script has a mistake, so nothing ran. |
| 2 | An option is wrong, or the file can't be read. |
| 3 | Some output was lost. |
| 102 | Memory ran out. |
| 141 | The pipe that it was writing to was closed. |

## Scripts

A script has one command on each line. A `#` at the start of a line or after white space starts a
comment, and elsewhere it's part of its word, as in `http://h/app#v2`. Time passes only during a
`wait`, and for one more second after the last line.

| Command | What it does |
|-|-|
| `nodes 5` | Makes the nodes n1 to n5. It has to come first. The default is 3. |
| `register api 10.0.0.1 [at n1]` | Sets a service's address. Without `at`, it goes to the latest leader. |
| `lookup api [at n2] [times 100]` | Asks for an address. Without `at`, it goes to the latest leader. |
| `wait 20ms`, `wait 2s` | Lets the cluster run. |
| `partition n1 n2 \| n3` | Cuts these groups off. The nodes that aren't named make one more group. |
| `heal` | Ends the partition. |
| `campaign n3` | Has a node stand for election now, without waiting for its timeout. It does nothing to a leader. |
| `pause n2`, `resume n2` | Stops a node from applying committed entries, or lets it go on. |
| `crash n2` | Takes a node down, and loses the lookups that are waiting there. |
| `restart n2` | Brings a node back as a follower. One that's up crashes first. |
| `delay 1ms [to 20ms]` | Sets how long a message takes. The default is 5ms. |
| `loss 10%`, `duplicate 10%` | Loses or repeats messages at random. |
| `heartbeat 600ms` | Has heartbeats fall at each multiple of this time on the run's clock. The default is 50ms. |
| `election 2s [to 4s]` | Sets the silence after which a node campaigns, and starts every node's timer again. Each timeout is drawn from the range. The default is 150ms to 300ms. |
| `probe n1 n2 n3`, `probe all` | Has checks probe just these nodes, or every node, which is the default. |

The latest leader is the one with the highest term. If no leader is up, a command with no `at` goes
to the lowest-numbered node that's up, or else to n1.

### Limits

A cluster may have at most 10,001 nodes. A script may ask for at most 10,000,000 lookups in all,
counting every `lookup` line, whatever becomes of it. More is a mistake in the script, so nothing
runs, and the message names the limit and the line that first goes over it.

A run within the limits can still run out of memory, since all of it is kept there. Ten million
lookups take about 4 GB, and so can thousands of nodes that campaign at once. The command then prints
no report. It prints "The program ran out of memory" and a stack trace on standard error, and exits
with 102, unless the operating system kills it first.

### Crashes

A node that crashes keeps its term, its vote and its whole log. It forgets its role, who leads, its
commit position, its addresses, and its checks, requests and grants. While it's down it does nothing,
refuses its clients and misses the messages that arrive. After a restart, a node learns the commit
position and applies its log again, so a lookup there may wait for a heartbeat.

In examples/power.txt, the power fails at every node just after n1 has logged a second registration.
The first, which was acknowledged, survives, as it must. The second is listed as never acknowledged,
but takes effect all the same. The totals say that the crashes cost 1,003 lookups, of which 3 were
lost and 1,000 refused. Those aren't listed as never answered, and save nothing.

### Choosing the nodes to probe

A check needs replies from only a majority. After `probe`, a leader sends its probes to the listed
nodes, and still confirms its own check for free, listed or not. The others still vote, get entries
and heartbeats, and borrow checks. The list outlasts crashes and changes of leader.

examples/site.txt asks five nodes for 100 lookups, and does so again after `probe n1 n2 n3`. The
second check takes 4 messages in place of 8. That saving shows under "Messages". "Saved" is still
what batching saved, so it falls too.

**A list needs a spare node if lookups are to go on while a listed node is down.** Say that n1 leads
five nodes, and n2 is down or cut off. After `probe n1 n2 n3`, a check can't get its three
confirmations, though n4 and n5 could have given them. Its lookups wait until n2 is back, or the list
is changed. After `probe n1 n2 n3 n4`, they're answered as usual.

- Each `probe` replaces the last, and sends nothing. A running check keeps its confirmations, and those
  on their way, and uses the new list when its probes are next sent again.
- A list is too short if the listed nodes and the leader make no majority, whatever confirmations a
  check already has. A listed node counts even if it's down or cut off. Such a list isn't refused.
  While it's too short, probes go to every node that hasn't confirmed the check, as after `probe all`.
  So on five nodes, `probe n1 n2` saves nothing while n1 leads, but is followed while n3 does.
- If a check starts while the list is too short, its line in the timeline ends in "and probes every
  node, as the list is too short". Nothing more is printed for a check if the list changes while it
  runs.

### Choosing the timeouts

The defaults suit delays of up to 8ms, and don't follow `delay`. For a slower network, start from its
longest delay.

- Make `heartbeat` at least six times that delay. A follower's request can take that long: one delay
  to reach the leader, two for a check that's already running, two for its own and one for the grant.
  With less, probes and requests may be repeated though they weren't lost.
- Make the shortest `election` time at least three heartbeats, so that one lost heartbeat doesn't
  start an election. Make the longest twice the shortest, so that nodes seldom campaign together.
  Hundreds of nodes need a wider range.

examples/continents.txt answers its lookups in 560ms, with these settings:

    delay 140ms
    heartbeat 900ms
    election 3s to 6s

A follower's lookup can take up to twelve delays, even with no faults and a leader in place. A
follower has one request out at a time, so a lookup may wait six delays for an earlier request, and six
more for its own. A leader's lookup can take four. The run still stops one second after the last
line, so end with a `wait` if the answers need longer.

Settings that work badly together are allowed, with no warning. They can waste messages or leave
lookups unanswered, but never give an old address.

### How far to trust "Saved"

"Saved" is how many more messages it would take for each lookup to repeat its check alone, counting
a request and a grant for each lookup at a follower. With faults, or with delays over a sixth of the
time between heartbeats (8ms by default), it's an estimate, and can be out either way.

- It leaves out checks that answered nothing, and requests and grants that were sent again. With
  three nodes and `delay 30ms`, ten lookups at a follower show 54 saved, and really save 72.
- It supposes that each lookup's own check would have met the same faults as the shared one. If a
  brief partition catches only the shared check, ten lookups can show 72 saved, and really save 32.

## What's proved, and what's only tested

These three rules matter most, and they're proved.

1. **A lookup never gets an old address.** It reflects every registration that was acknowledged before
   it began, so it gets that address or one that was committed later, whichever node answers.
2. **A lookup never relies on a check that started before it arrived,** or on a confirmation that was
   sent before then. That holds even when messages are sent again, or the node has restarted.
3. **A new leader answers no lookup until it has committed an entry in its own term,** and starts no
   check until then either.

They hold in every run of the command, whatever its script and seed. That means any number of nodes,
any timing, any loss, repetition or reordering of messages, any probe lists, and any crashes, even of
every node at once.

Three main things are only tested: that lookups do get answered once the faults end, that a script
is read and carried out as it's written, and that the printed report, with its "Saved", is right.

### What else is proved

**Lookups**

- Once an address has been given in an answer, no lookup that begins later gets an older one.
- Every address that's given is committed, and is one that a client registered for that service.
- Every answer is to a lookup that was asked at that node, for that service.
- A node that's down refuses a lookup. Any other lookup is exactly one of these: answered once, lost
  once, or still waiting. It's lost just when its node crashes while it's waiting.
- Lookups and checks add nothing to the log.

**Checks**

- No lookup is answered until a majority has confirmed its check, and the node has applied the log
  as far as that check noted.
- A leader starts a check only if it covers a lookup that no earlier check of that term covered. The
  check may still answer nothing, as when it fails or its lookups are lost in a crash.
- A check starts once, and notes its leader's commit position. The nodes that it names are a
  majority, and each of them did confirm it.
- A check probes just the listed nodes, or every node if they and the leader make no majority. It
  skips those that have already confirmed it.
- A check that starts reports that the list is too short just when it is.
- The nodes that are probed, with the leader and those that have confirmed, are always enough for a
  majority. That counts nodes that are down or cut off, so a check may still wait.

**The log and its leaders**

- An acknowledged registration is never lost. It stays in the logs of a majority, of every leader of
  that term or a later one, and of every node that has committed that far.
- No two nodes commit different entries at one position, and a node never loses or overwrites an
  entry that it has committed.
- No term has two leaders. A leader reports stepping down just when it does, unless it crashes.
- A crash keeps a node's term, vote and log, and sends nothing. The node comes back as a follower
  that knows neither the leader nor the commit position. It does nothing while it's down.

**What the report is made from**

- The run's history has exactly the nodes' events, in order.
- Every message from one node to another is counted once: for its check, for borrowing or for the
  log. A reply counts with the message that caused it, except that grants count as borrowing.

**Scripts**

- No script that's accepted has more than 10,001 nodes or 10,000,000 lookups.
- `campaign` changes nothing if its node leads or is down, and nor does `crash` if its node is down.

### Where the proofs stop

- The proofs say what never happens, and not that anything does. A cluster that never answered would meet
  them.
- Apart from the two rules on scripts, they start at what a node is told to do. Reading the script
  and carrying it out are only tested. That includes accepting a script that's within the limits,
  sending a lookup to the right node, crashing the right node, and giving a leader the latest probe
  list.
- They end at the history and the counts. The times, the printed text and its arithmetic, such as
  "Saved", are only tested.
- They say which nodes are probed. When probes are repeated, and that a node gets just one each
  time, are only tested.
- They assume that disks never fail, that a crash comes between two of a node's steps, that the
  membership is fixed, and that the network neither forges nor alters a message. All of that is so
  in the simulator.
- They assume that a node's count of lookups outlasts a crash, so that an old grant can't cover a new
  lookup. A real node would have to keep that count on disk, or restart it above any that it may have
  used.
- They don't rule out the program stopping with an error. Overflow and some indexes are checked as it
  runs, and so is the report's finding of each answer's lookup and check.

### What's only tested

- Once every node is up and the faults end, every waiting lookup is answered, and the last leader
  acknowledges all that it took. This is tested on drawn runs of 1 to 6 nodes, with and without
  crashes and probe lists, which end with delays of at most 5ms and the default timeouts.
- Nothing is acknowledged twice, though a restarted node applies its log again. This is tested on the
  same runs.
- A list that's too short for every leader gives the same checks, answers and costs as `probe all`.
  While a list is too short, a leader's lookup is answered once any majority can reply. Both are
  tested on drawn runs of 4 to 7 nodes.
- The report is true. On drawn runs with faults, crashes and probe lists, the text is read back. Its
  timeline, "asked at" times, order of lost lookups and two lists of unfinished work are checked
  against the script and the rules, and its table and totals against the timeline and the counts.
- "Saved" is compared with real unbatched runs. It's exact on steady networks of 1 to 7 nodes with
  delays of up to 8ms, also with a minority cut off, or with a fixed delay and every message repeated.
  Through drawn faults, it's never overstated if all of a run's lookups come in one burst at one node.
- On steady networks of 1 to 7 nodes with any one probe list, a check costs two messages for each
  other node that it probes, and "Saved" is exact.
- With timeouts chosen as above, a leader keeps its place, nothing is repeated for a lookup and "Saved"
  is exact. This is tested on drawn networks of 1 to 7 nodes, with delays of up to 200ms and no faults.
- With the same timeouts and a leader in place, a lookup takes at most twelve delays, or four at the
  leader. This is tested on drawn networks of 2 to 7 nodes, with delays of up to 100ms and no faults.
- A leader that's asked again for lookups that it has granted sends its latest grant at once.
- Work that's waiting doesn't slow a run down, and a follower that's behind is sent one copy of what
  it missed, unless more is lost or reordered. One that has restarted may be sent the whole log.
- Scripts are read and carried out as described above, the network has the faults and the nodes have
  the timeouts and the crashes that they ask for, and the exit codes are right.

## Where things are

**The program**

- src/main.stet is the command. src/script.stet reads a script, and src/report.stet plays it.
- src/node.stet and src/node/ are a node, with no clock or network. Start at src/node/reads.stet.
- src/checks.stet batches a leader's checks and keeps its latest grants, src/probe_list.stet chooses
  whom they probe, and src/lookups.stet holds a node's waiting lookups.
- src/entries.stet and src/replica.stet are the log and the directory, src/messages.stet is what
  nodes say to each other, and src/quorum.stet counts a majority.
- src/simulation.stet runs the cluster on src/network.stet, with the times in src/durations.stet, and
  src/traffic.stet counts its messages.
- src/timeline.stet and src/savings.stet write the report, with the names in src/names.stet.

**The proofs**

- src/rules.stet and src/rules/ say what a node may do, and src/probing.stet says where a check's
  probes have to go. src/node.stet is proved to obey both.
- src/safety.stet has the theorems that follow from the rules, with the three main ones first.
  src/safety/ defines a run and has their lemmas, and src/simulation.stet proves that they apply to
  every run of the command.

**The tests**

- A module's tests are in it, or beside it in a .tests file of the same name.
- src/reports/ has scripts with the reports that they should give, in a file for each subject.
- src/drawn.tests draws runs with faults. src/audit.tests checks their events. src/printout.tests
  reads their reports back, for src/timeline_audit.tests and src/table_audit.tests to check.
- src/bench.tests delivers messages by hand, for the tests of a node.
- The scripts in test/ run the built program, mostly on very large inputs.
