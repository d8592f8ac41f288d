// Probe lists: what they save, whom a check then waits for, and lists that are too short.
import ../printout { read_report }
import ../report { report_of }

test "a shorter list halves a check's messages, until `probe all`" {
  input = """
    nodes 5
    election 100s
    campaign n1
    wait 20ms
    register api 10.0.0.1
    wait 20ms
    lookup api times 10
    wait 20ms
    probe n3 n1 n2
    lookup api times 10
    wait 20ms
    probe all
    lookup api times 10
    """
  expect report_of(input) == """
    Timeline
         0ms  -- nodes campaign after 100000ms of silence
         0ms  n1 campaigns for term 1
        10ms  n1 leads term 1
        20ms  n1 logs api = 10.0.0.1 as entry 2
        20ms  n1 commits entry 1 in its own term, and may now answer
        30ms  n1 acknowledges api = 10.0.0.1
        40ms  n1 is asked for api (10 times)
        40ms  n1 starts check 1.1 at commit position 2
        50ms  n1 has check 1.1 confirmed by n1 n2 n3
        50ms  n1 answers api = 10.0.0.1 [asked at 40ms, check 1.1, entry 2 applied] (10 times)
        60ms  -- checks probe n1 n2 n3
        60ms  n1 is asked for api (10 times)
        60ms  n1 starts check 1.2 at commit position 2
        70ms  n1 has check 1.2 confirmed by n1 n2 n3
        70ms  n1 answers api = 10.0.0.1 [asked at 60ms, check 1.2, entry 2 applied] (10 times)
        80ms  -- checks probe every node
        80ms  n1 is asked for api (10 times)
        80ms  n1 starts check 1.3 at commit position 2
        90ms  n1 has check 1.3 confirmed by n1 n2 n3
        90ms  n1 answers api = 10.0.0.1 [asked at 80ms, check 1.3, entry 2 applied] (10 times)

    Check  Leader  Position  Confirmed by  Messages  Lookups  Saved
    1.1    n1             2  n1 n2 n3             8       10     72
    1.2    n1             2  n1 n2 n3             4       10     36
    1.3    n1             2  n1 n2 n3             8       10     72

    Answered 30 lookups with 3 checks.
    Lookups took 20 messages (20 for checks, 0 to borrow them).
    Batching saved 180 of the 200 that they'd have taken.
    Elections, entries and heartbeats took 200 messages.

    """
}

test "a node that isn't listed still gets entries, and borrows checks" {
  input = """
    nodes 5
    election 100s
    campaign n1
    wait 20ms
    register api 10.0.0.1
    wait 20ms
    probe n1 n2 n3
    register api 10.0.0.2
    wait 20ms
    lookup api at n5 times 3
    lookup api at n2 times 2
    """
  expect report_of(input) == """
    Timeline
         0ms  -- nodes campaign after 100000ms of silence
         0ms  n1 campaigns for term 1
        10ms  n1 leads term 1
        20ms  n1 logs api = 10.0.0.1 as entry 2
        20ms  n1 commits entry 1 in its own term, and may now answer
        30ms  n1 acknowledges api = 10.0.0.1
        40ms  -- checks probe n1 n2 n3
        40ms  n1 logs api = 10.0.0.2 as entry 3
        50ms  n1 acknowledges api = 10.0.0.2
        60ms  n5 is asked for api (3 times)
        60ms  n2 is asked for api (2 times)
        65ms  n1 starts check 1.1 at commit position 3
        75ms  n1 has check 1.1 confirmed by n1 n2 n3
        80ms  n2 answers api = 10.0.0.2 [asked at 60ms, check 1.1, entry 3 applied] (2 times)
        80ms  n5 answers api = 10.0.0.2 [asked at 60ms, check 1.1, entry 3 applied] (3 times)

    Check  Leader  Position  Confirmed by  Messages  Lookups  Saved
    1.1    n1             3  n1 n2 n3             4        5     22

    Answered 5 lookups with 1 check.
    Lookups took 8 messages (4 for checks, 4 to borrow them).
    Batching saved 22 of the 30 that they'd have taken.
    Elections, entries and heartbeats took 208 messages.

    """
}

test "a leader that isn't listed still confirms its own check for free" {
  input = """
    nodes 5
    election 100s
    campaign n1
    wait 20ms
    register api 10.0.0.1
    wait 20ms
    probe n3 n4 n5
    lookup api times 4
    """
  expect report_of(input) == """
    Timeline
         0ms  -- nodes campaign after 100000ms of silence
         0ms  n1 campaigns for term 1
        10ms  n1 leads term 1
        20ms  n1 logs api = 10.0.0.1 as entry 2
        20ms  n1 commits entry 1 in its own term, and may now answer
        30ms  n1 acknowledges api = 10.0.0.1
        40ms  -- checks probe n3 n4 n5
        40ms  n1 is asked for api (4 times)
        40ms  n1 starts check 1.1 at commit position 2
        50ms  n1 has check 1.1 confirmed by n1 n3 n4
        50ms  n1 answers api = 10.0.0.1 [asked at 40ms, check 1.1, entry 2 applied] (4 times)

    Check  Leader  Position  Confirmed by  Messages  Lookups  Saved
    1.1    n1             2  n1 n3 n4             6        4     18

    Answered 4 lookups with 1 check.
    Lookups took 6 messages (6 for checks, 0 to borrow them).
    Batching saved 18 of the 24 that they'd have taken.
    Elections, entries and heartbeats took 192 messages.

    """
}

test "a check waits for a listed node that's down" {
  input = """
    nodes 5
    election 100s
    campaign n1
    wait 20ms
    register api 10.0.0.1
    wait 20ms
    probe n1 n2 n3
    crash n3
    lookup api
    wait 140ms
    restart n3
    """
  expect report_of(input) == """
    Timeline
         0ms  -- nodes campaign after 100000ms of silence
         0ms  n1 campaigns for term 1
        10ms  n1 leads term 1
        20ms  n1 logs api = 10.0.0.1 as entry 2
        20ms  n1 commits entry 1 in its own term, and may now answer
        30ms  n1 acknowledges api = 10.0.0.1
        40ms  -- checks probe n1 n2 n3
        40ms  -- n3 crashes
        40ms  n1 is asked for api
        40ms  n1 starts check 1.1 at commit position 2
       180ms  -- n3 restarts in term 1, with its log up to entry 2
       210ms  n1 has check 1.1 confirmed by n1 n2 n3
       210ms  n1 answers api = 10.0.0.1 [asked at 40ms, check 1.1, entry 2 applied]

    Check  Leader  Position  Confirmed by  Messages  Lookups  Saved
    1.1    n1             2  n1 n2 n3             7        1      0

    Answered 1 lookup with 1 check.
    Crashes cost 0 lookups (0 lost, 0 refused).
    Lookups took 7 messages (7 for checks, 0 to borrow them).
    Batching saved 0 of the 7 that they'd have taken.
    Elections, entries and heartbeats took 213 messages.

    """
}

test "with a spare node on the list, lookups go on while a listed node is down" {
  input = """
    nodes 5
    election 100s
    campaign n1
    wait 20ms
    register api 10.0.0.1
    wait 20ms
    probe n1 n2 n3 n4
    crash n2
    lookup api at n5 times 10
    """
  expect report_of(input) == """
    Timeline
         0ms  -- nodes campaign after 100000ms of silence
         0ms  n1 campaigns for term 1
        10ms  n1 leads term 1
        20ms  n1 logs api = 10.0.0.1 as entry 2
        20ms  n1 commits entry 1 in its own term, and may now answer
        30ms  n1 acknowledges api = 10.0.0.1
        40ms  -- checks probe n1 n2 n3 n4
        40ms  -- n2 crashes
        40ms  n5 is asked for api (10 times)
        45ms  n1 starts check 1.1 at commit position 2
        55ms  n1 has check 1.1 confirmed by n1 n3 n4
        60ms  n5 answers api = 10.0.0.1 [asked at 40ms, check 1.1, entry 2 applied] (10 times)

    Check  Leader  Position  Confirmed by  Messages  Lookups  Saved
    1.1    n1             2  n1 n3 n4             5       10     63

    Answered 10 lookups with 1 check.
    Crashes cost 0 lookups (0 lost, 0 refused).
    Lookups took 7 messages (5 for checks, 2 to borrow them).
    Batching saved 63 of the 70 that they'd have taken.
    Elections, entries and heartbeats took 172 messages.

    """
}

test "a running check keeps its confirmations, and repeats its probes to the new list" {
  input = """
    nodes 5
    election 100s
    campaign n1
    wait 20ms
    register api 10.0.0.1
    wait 20ms
    probe n1 n2 n3
    partition n3
    lookup api
    wait 80ms
    probe n1 n4 n5
    """
  expect report_of(input) == """
    Timeline
         0ms  -- nodes campaign after 100000ms of silence
         0ms  n1 campaigns for term 1
        10ms  n1 leads term 1
        20ms  n1 logs api = 10.0.0.1 as entry 2
        20ms  n1 commits entry 1 in its own term, and may now answer
        30ms  n1 acknowledges api = 10.0.0.1
        40ms  -- checks probe n1 n2 n3
        40ms  -- a partition isolates n3
        40ms  n1 is asked for api
        40ms  n1 starts check 1.1 at commit position 2
       120ms  -- checks probe n1 n4 n5
       160ms  n1 has check 1.1 confirmed by n1 n2 n4
       160ms  n1 answers api = 10.0.0.1 [asked at 40ms, check 1.1, entry 2 applied]

    Check  Leader  Position  Confirmed by  Messages  Lookups  Saved
    1.1    n1             2  n1 n2 n4             8        1      0

    Answered 1 lookup with 1 check.
    Lookups took 8 messages (8 for checks, 0 to borrow them).
    Batching saved 0 of the 8 that they'd have taken.
    Elections, entries and heartbeats took 186 messages.

    """
}

test "the list outlasts crashes and a change of leader" {
  input = """
    nodes 5
    election 100s
    campaign n1
    wait 20ms
    register api 10.0.0.1
    wait 20ms
    probe n1 n2 n3
    restart n2
    crash n1
    campaign n2
    wait 60ms
    restart n1
    lookup api times 2
    """
  expect report_of(input) == """
    Timeline
         0ms  -- nodes campaign after 100000ms of silence
         0ms  n1 campaigns for term 1
        10ms  n1 leads term 1
        20ms  n1 logs api = 10.0.0.1 as entry 2
        20ms  n1 commits entry 1 in its own term, and may now answer
        30ms  n1 acknowledges api = 10.0.0.1
        40ms  -- checks probe n1 n2 n3
        40ms  -- n2 crashes
        40ms  -- n2 restarts in term 1, with its log up to entry 2
        40ms  -- n1 crashes
        40ms  n2 campaigns for term 2
        50ms  n2 leads term 2
        60ms  n2 commits entry 3 in its own term, and may now answer
       100ms  -- n1 restarts in term 1, with its log up to entry 2
       100ms  n2 is asked for api (2 times)
       100ms  n2 starts check 2.1 at commit position 3
       110ms  n2 has check 2.1 confirmed by n1 n2 n3
       110ms  n2 answers api = 10.0.0.1 [asked at 100ms, check 2.1, entry 3 applied] (2 times)

    Check  Leader  Position  Confirmed by  Messages  Lookups  Saved
    2.1    n2             3  n1 n2 n3             4        2      4

    Answered 2 lookups with 1 check.
    Crashes cost 0 lookups (0 lost, 0 refused).
    Lookups took 4 messages (4 for checks, 0 to borrow them).
    Batching saved 4 of the 8 that they'd have taken.
    Elections, entries and heartbeats took 215 messages.

    """
}

test "a list of two in five is enough for a leader that's not on it, and else all are probed" {
  (leader, majority, messages) = each(("n1", "n1 n2 n3", "8"), ("n5", "n1 n2 n5", "4"))
  report = report_of("nodes 5\nprobe n1 n2\ncampaign {leader}\nwait 30ms\nlookup api")
  expect report.contains(" 40ms  {leader} answers api")
  expect read_report(report).table == [["1.1", leader, "1", majority, messages, "1", "0"]]
}

test "a check says that its list is too short, and one whose leader makes it enough doesn't" {
  input = """
    nodes 5
    election 100s
    campaign n1
    wait 30ms
    probe n1 n2
    lookup api
    wait 30ms
    campaign n3
    wait 30ms
    lookup api
    """
  expect report_of(input) == """
    Timeline
         0ms  -- nodes campaign after 100000ms of silence
         0ms  n1 campaigns for term 1
        10ms  n1 leads term 1
        20ms  n1 commits entry 1 in its own term, and may now answer
        30ms  -- checks probe n1 n2
        30ms  n1 is asked for api
        30ms  n1 starts check 1.1 at commit position 1, and probes every node, as the list is too short
        40ms  n1 has check 1.1 confirmed by n1 n2 n3
        40ms  n1 answers api isn't registered [asked at 30ms, check 1.1, entry 1 applied]
        60ms  n3 campaigns for term 2
        65ms  n1 learns that term 1 is over, and steps down
        70ms  n3 leads term 2
        80ms  n3 commits entry 2 in its own term, and may now answer
        90ms  n3 is asked for api
        90ms  n3 starts check 2.1 at commit position 2
       100ms  n3 has check 2.1 confirmed by n1 n2 n3
       100ms  n3 answers api isn't registered [asked at 90ms, check 2.1, entry 2 applied]

    Check  Leader  Position  Confirmed by  Messages  Lookups  Saved
    1.1    n1             1  n1 n2 n3             8        1      0
    2.1    n3             2  n1 n2 n3             4        1      0

    Answered 2 lookups with 2 checks.
    Lookups took 12 messages (12 for checks, 0 to borrow them).
    Batching saved 0 of the 12 that they'd have taken.
    Elections, entries and heartbeats took 216 messages.

    """
}

test "a check with a list that's too short isn't stuck on a listed node that's down" {
  input = """
    nodes 5
    election 100s
    campaign n1
    wait 30ms
    probe n1 n2
    crash n2
    partition n4 n5
    lookup api
    wait 1ms
    heal
    wait 60s
    """
  expect report_of(input) == """
    Timeline
         0ms  -- nodes campaign after 100000ms of silence
         0ms  n1 campaigns for term 1
        10ms  n1 leads term 1
        20ms  n1 commits entry 1 in its own term, and may now answer
        30ms  -- checks probe n1 n2
        30ms  -- n2 crashes
        30ms  -- a partition isolates n4 n5
        30ms  n1 is asked for api
        30ms  n1 starts check 1.1 at commit position 1, and probes every node, as the list is too short
        31ms  -- the network heals
       110ms  n1 has check 1.1 confirmed by n1 n3 n4
       110ms  n1 answers api isn't registered [asked at 30ms, check 1.1, entry 1 applied]

    Check  Leader  Position  Confirmed by  Messages  Lookups  Saved
    1.1    n1             1  n1 n3 n4            10        1      0

    Answered 1 lookup with 1 check.
    Crashes cost 0 lookups (0 lost, 0 refused).
    Lookups took 10 messages (10 for checks, 0 to borrow them).
    Batching saved 0 of the 10 that they'd have taken.
    Elections, entries and heartbeats took 8,564 messages.

    """
}

test "a running check probes every node once its list becomes too short, without a word" {
  input = """
    nodes 5
    election 100s
    campaign n1
    wait 30ms
    probe n1 n2 n3
    crash n3
    lookup api
    wait 20ms
    probe n3
    """
  expect report_of(input) == """
    Timeline
         0ms  -- nodes campaign after 100000ms of silence
         0ms  n1 campaigns for term 1
        10ms  n1 leads term 1
        20ms  n1 commits entry 1 in its own term, and may now answer
        30ms  -- checks probe n1 n2 n3
        30ms  -- n3 crashes
        30ms  n1 is asked for api
        30ms  n1 starts check 1.1 at commit position 1
        50ms  -- checks probe n3
       110ms  n1 has check 1.1 confirmed by n1 n2 n4
       110ms  n1 answers api isn't registered [asked at 30ms, check 1.1, entry 1 applied]

    Check  Leader  Position  Confirmed by  Messages  Lookups  Saved
    1.1    n1             1  n1 n2 n4             8        1      0

    Answered 1 lookup with 1 check.
    Crashes cost 0 lookups (0 lost, 0 refused).
    Lookups took 8 messages (8 for checks, 0 to borrow them).
    Batching saved 0 of the 8 that they'd have taken.
    Elections, entries and heartbeats took 164 messages.

    """
}
