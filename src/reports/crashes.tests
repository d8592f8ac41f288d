// Crashes and restarts: what a node loses, what it keeps, and what happens while it's down.
import ../report { report_of }

test "a leader's crash loses its own lookups, and a follower's goes to its successor" {
  input = """
    campaign n1
    wait 20ms
    register api 10.0.0.1
    wait 40ms
    lookup api times 10
    lookup api at n3
    wait 2ms
    crash n1
    wait 38ms
    campaign n2
    wait 20ms
    register api 10.0.0.2
    wait 60ms
    restart n1
    lookup api at n1
    """
  expect report_of(input) == """
    Timeline
         0ms  n1 campaigns for term 1
        10ms  n1 leads term 1
        20ms  n1 logs api = 10.0.0.1 as entry 2
        20ms  n1 commits entry 1 in its own term, and may now answer
        30ms  n1 acknowledges api = 10.0.0.1
        60ms  n1 is asked for api (10 times)
        60ms  n3 is asked for api
        60ms  n1 starts check 1.1 at commit position 2
        62ms  -- n1 crashes
        62ms  n1 loses a lookup for api [asked at 60ms] (10 times)
       100ms  n2 campaigns for term 2
       110ms  n2 leads term 2
       120ms  n2 logs api = 10.0.0.2 as entry 4
       120ms  n2 commits entry 3 in its own term, and may now answer
       120ms  n2 starts check 2.1 at commit position 3
       130ms  n2 has check 2.1 confirmed by n2 n3
       130ms  n2 acknowledges api = 10.0.0.2
       135ms  n3 answers api = 10.0.0.2 [asked at 60ms, check 2.1, entry 4 applied]
       180ms  -- n1 restarts in term 1, with its log up to entry 2
       180ms  n1 is asked for api
       210ms  n2 starts check 2.2 at commit position 4
       220ms  n2 has check 2.2 confirmed by n1 n2
       225ms  n1 answers api = 10.0.0.2 [asked at 180ms, check 2.2, entry 4 applied]

    Check  Leader  Position  Confirmed by  Messages  Lookups  Saved
    1.1    n1             2  no majority          4        0      0
    2.1    n2             3  n2 n3                3        1      0
    2.2    n2             4  n1 n2                4        1      0

    Answered 2 lookups with 2 checks.
    Crashes cost 10 lookups (10 lost, 0 refused).
    Lookups took 16 messages (11 for checks, 5 to borrow them).
    Batching saved 0 of the 16 that they'd have taken.
    Elections, entries and heartbeats took 117 messages.

    """
}

test "a paused node loses its granted lookups too, and is still paused when it restarts" {
  input = """
    campaign n1
    wait 20ms
    pause n2
    register api 10.0.0.1
    wait 40ms
    lookup db at n2
    wait 30ms
    lookup api at n2 times 2
    crash n2
    wait 20ms
    restart n2
    lookup api at n2
    wait 190ms
    resume n2
    """
  expect report_of(input) == """
    Timeline
         0ms  n1 campaigns for term 1
        10ms  n1 leads term 1
        20ms  -- n2 stops applying entries
        20ms  n1 logs api = 10.0.0.1 as entry 2
        20ms  n1 commits entry 1 in its own term, and may now answer
        30ms  n1 acknowledges api = 10.0.0.1
        60ms  n2 is asked for db
        65ms  n1 starts check 1.1 at commit position 2
        75ms  n1 has check 1.1 confirmed by n1 n2
        90ms  n2 is asked for api (2 times)
        90ms  -- n2 crashes
        90ms  n2 loses a lookup for db [asked at 60ms]
        90ms  n2 loses a lookup for api [asked at 90ms] (2 times)
       110ms  -- n2 restarts in term 1, with its log up to entry 2
       110ms  n2 is asked for api
       160ms  n1 starts check 1.2 at commit position 2
       170ms  n1 has check 1.2 confirmed by n1 n2
       300ms  -- n2 applies entries again
       300ms  n2 answers api = 10.0.0.1 [asked at 110ms, check 1.2, entry 2 applied]

    Check  Leader  Position  Confirmed by  Messages  Lookups  Saved
    1.1    n1             2  n1 n2                4        0      0
    1.2    n1             2  n1 n2                4        1      0

    Answered 1 lookup with 1 check.
    Crashes cost 3 lookups (3 lost, 0 refused).
    Lookups took 12 messages (8 for checks, 4 to borrow them).
    Batching saved 0 of the 12 that they'd have taken.
    Elections, entries and heartbeats took 115 messages.

    """
}

test "a lookup after a restart isn't answered by a grant from before it, and gets its own check" {
  input = """
    campaign n1
    wait 20ms
    register api 10.0.0.1
    wait 40ms
    lookup api at n2
    wait 16ms
    restart n2
    register api 10.0.0.2
    wait 12ms
    lookup api at n2
    wait 52ms
    lookup api at n2
    wait 16ms
    restart n2
    lookup api at n2
    lookup api at n1
    """
  expect report_of(input) == """
    Timeline
         0ms  n1 campaigns for term 1
        10ms  n1 leads term 1
        20ms  n1 logs api = 10.0.0.1 as entry 2
        20ms  n1 commits entry 1 in its own term, and may now answer
        30ms  n1 acknowledges api = 10.0.0.1
        60ms  n2 is asked for api
        65ms  n1 starts check 1.1 at commit position 2
        75ms  n1 has check 1.1 confirmed by n1 n2
        76ms  -- n2 crashes
        76ms  n2 loses a lookup for api [asked at 60ms]
        76ms  -- n2 restarts in term 1, with its log up to entry 2
        76ms  n1 logs api = 10.0.0.2 as entry 3
        86ms  n1 acknowledges api = 10.0.0.2
        88ms  n2 is asked for api
        93ms  n1 starts check 1.2 at commit position 3
       103ms  n1 has check 1.2 confirmed by n1 n2
       108ms  n2 answers api = 10.0.0.2 [asked at 88ms, check 1.2, entry 3 applied]
       140ms  n2 is asked for api
       145ms  n1 starts check 1.3 at commit position 3
       155ms  n1 has check 1.3 confirmed by n1 n2
       156ms  -- n2 crashes
       156ms  n2 loses a lookup for api [asked at 140ms]
       156ms  -- n2 restarts in term 1, with its log up to entry 3
       156ms  n2 is asked for api
       156ms  n1 is asked for api
       156ms  n1 starts check 1.4 at commit position 3
       166ms  n1 has check 1.4 confirmed by n1 n2
       166ms  n1 starts check 1.5 at commit position 3
       166ms  n1 answers api = 10.0.0.2 [asked at 156ms, check 1.4, entry 3 applied]
       176ms  n1 has check 1.5 confirmed by n1 n2
       205ms  n2 answers api = 10.0.0.2 [asked at 156ms, check 1.5, entry 3 applied]

    Check  Leader  Position  Confirmed by  Messages  Lookups  Saved
    1.1    n1             2  n1 n2                4        0      0
    1.2    n1             3  n1 n2                4        1      0
    1.3    n1             3  n1 n2                4        0      0
    1.4    n1             3  n1 n2                4        1      0
    1.5    n1             3  n1 n2                4        1      0

    Answered 3 lookups with 3 checks.
    Crashes cost 2 lookups (2 lost, 0 refused).
    Lookups took 28 messages (20 for checks, 8 to borrow them).
    Batching saved 0 of the 28 that they'd have taken.
    Elections, entries and heartbeats took 116 messages.

    """
}

test "the cost of crashes has commas in each of its numbers" {
  report = report_of("lookup api times 1003\ncrash n1\nlookup api at n1 times 2000")
  expect report.contains("\nCrashes cost 3,003 lookups (1,003 lost, 2,000 refused).\n")
}

test "a power failure loses no acknowledged address, and an entry that was never sent may take effect" {
  input = """
    campaign n1
    wait 20ms
    register api 10.0.0.1
    wait 40ms
    register db 10.0.0.9
    crash n1
    crash n2
    crash n3
    lookup api
    wait 5s
    restart n1
    restart n2
    lookup api
    lookup db at n2
    campaign n1
    """
  expect report_of(input) == """
    Timeline
         0ms  n1 campaigns for term 1
        10ms  n1 leads term 1
        20ms  n1 logs api = 10.0.0.1 as entry 2
        20ms  n1 commits entry 1 in its own term, and may now answer
        30ms  n1 acknowledges api = 10.0.0.1
        60ms  n1 logs db = 10.0.0.9 as entry 3
        60ms  -- n1 crashes
        60ms  -- n2 crashes
        60ms  -- n3 crashes
        60ms  n1 refuses a lookup for api, as it's down
      5060ms  -- n1 restarts in term 1, with its log up to entry 3
      5060ms  -- n2 restarts in term 1, with its log up to entry 2
      5060ms  n1 is asked for api
      5060ms  n2 is asked for db
      5060ms  n1 campaigns for term 2
      5070ms  n1 leads term 2
      5090ms  n1 commits entry 4 in its own term, and may now answer
      5090ms  n1 starts check 2.1 at commit position 4
      5100ms  n1 has check 2.1 confirmed by n1 n2
      5100ms  n1 answers api = 10.0.0.1 [asked at 5060ms, check 2.1, entry 4 applied]
      5105ms  n2 answers db = 10.0.0.9 [asked at 5060ms, check 2.1, entry 4 applied]

    Never acknowledged
        60ms  db = 10.0.0.9 at n1

    Check  Leader  Position  Confirmed by  Messages  Lookups  Saved
    2.1    n1             4  n1 n2                3        2      3

    Answered 2 lookups with 1 check.
    Crashes cost 1 lookup (0 lost, 1 refused).
    Lookups took 5 messages (3 for checks, 2 to borrow them).
    Batching saved 3 of the 8 that they'd have taken.
    Elections, entries and heartbeats took 91 messages.

    """
}

test "a restarted node remembers its vote" {
  input = """
    campaign n1
    delay 8ms
    campaign n3
    delay 5ms
    wait 6ms
    restart n2
    """
  expect report_of(input) == """
    Timeline
         0ms  n1 campaigns for term 1
         0ms  -- messages take 8ms
         0ms  n3 campaigns for term 1
         0ms  -- messages take 5ms
         6ms  -- n2 crashes
         6ms  -- n2 restarts in term 1, with its log up to entry 0
        10ms  n1 leads term 1
        20ms  n1 commits entry 1 in its own term, and may now answer

    Answered 0 lookups with 0 checks.
    Crashes cost 0 lookups (0 lost, 0 refused).
    Lookups took 0 messages (0 for checks, 0 to borrow them).
    Batching saved 0 of the 0 that they'd have taken.
    Elections, entries and heartbeats took 93 messages.

    """
}

test "a lone leader comes back as a follower, and waits a whole timeout" {
  input = """
    nodes 1
    election 200ms
    campaign n1
    wait 10ms
    register api 10.0.0.1
    wait 10ms
    crash n1
    wait 500ms
    restart n1
    register api 10.0.0.2
    lookup api
    """
  expect report_of(input) == """
    Timeline
         0ms  -- nodes campaign after 200ms of silence
         0ms  n1 campaigns for term 1
         0ms  n1 leads term 1
         0ms  n1 commits entry 1 in its own term, and may now answer
        10ms  n1 logs api = 10.0.0.1 as entry 2
        10ms  n1 acknowledges api = 10.0.0.1
        20ms  -- n1 crashes
       520ms  -- n1 restarts in term 1, with its log up to entry 2
       520ms  n1 refuses api = 10.0.0.2, as it doesn't lead
       520ms  n1 is asked for api
       720ms  n1 campaigns for term 2
       720ms  n1 leads term 2
       720ms  n1 commits entry 3 in its own term, and may now answer
       720ms  n1 starts check 2.1 at commit position 3
       720ms  n1 has check 2.1 confirmed by n1
       720ms  n1 answers api = 10.0.0.1 [asked at 520ms, check 2.1, entry 3 applied]

    Check  Leader  Position  Confirmed by  Messages  Lookups  Saved
    2.1    n1             3  n1                   0        1      0

    Answered 1 lookup with 1 check.
    Crashes cost 0 lookups (0 lost, 0 refused).
    Lookups took 0 messages (0 for checks, 0 to borrow them).
    Batching saved 0 of the 0 that they'd have taken.
    Elections, entries and heartbeats took 0 messages.

    """
}

test "a node that's down refuses its clients, and ignores `crash` and `campaign`" {
  input = """
    campaign n1
    wait 60ms
    crash n1
    crash n1
    campaign n1
    register api 10.0.0.1 at n1
    lookup api at n1 times 1000
    lookup api
    wait 10ms
    campaign n3
    """
  expect report_of(input) == """
    Timeline
         0ms  n1 campaigns for term 1
        10ms  n1 leads term 1
        20ms  n1 commits entry 1 in its own term, and may now answer
        60ms  -- n1 crashes
        60ms  n1 refuses api = 10.0.0.1, as it's down
        60ms  n1 refuses a lookup for api, as it's down (1,000 times)
        60ms  n2 is asked for api
        70ms  n3 campaigns for term 2
        80ms  n3 leads term 2
        90ms  n3 commits entry 2 in its own term, and may now answer
        90ms  n3 starts check 2.1 at commit position 2
       100ms  n3 has check 2.1 confirmed by n2 n3
       105ms  n2 answers api isn't registered [asked at 60ms, check 2.1, entry 2 applied]

    Check  Leader  Position  Confirmed by  Messages  Lookups  Saved
    2.1    n3             2  n2 n3                3        1      0

    Answered 1 lookup with 1 check.
    Crashes cost 1,000 lookups (0 lost, 1,000 refused).
    Lookups took 6 messages (3 for checks, 3 to borrow them).
    Batching saved 0 of the 6 that they'd have taken.
    Elections, entries and heartbeats took 85 messages.

    """
}

test "a message is lost only if it arrives while its node is down" {
  // n2's vote is the only one that n1 can get, and the request for it arrives at 5ms.
  (restart, is_elected) = each((5, true), (6, false))
  report = report_of("crash n2\ncrash n3\ncampaign n1\nwait {restart}ms\nrestart n2")
  expect report.contains(" 10ms  n1 leads term 1\n") == is_elected
}

test "a node's messages still arrive after it crashes" {
  report = report_of("crash n3\ncampaign n1\nwait 6ms\ncrash n2")
  expect report.contains(" 10ms  n1 leads term 1\n")
}

test "a pause or a partition outlasts a crash, and can begin or end while the node is down" {
  (fault, cure) = each(("pause n2", "resume n2"), ("partition n2", "heal"))
  (commands, is_answered) = each(
    ("{fault}\ncrash n2", false),
    ("crash n2\n{fault}", false),
    ("{fault}\ncrash n2\n{cure}", true),
  )
  report = report_of("campaign n1\nwait 60ms\n{commands}\nrestart n2\nlookup api at n2")
  expect report.contains("n2 answers api") == is_answered
}
