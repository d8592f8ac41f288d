// Partitions, and messages that are lost, repeated or delayed.
import ../report { report_of }

test "a brief partition drops the probes that were on their way" {
  // The probes of 30ms were due at 35ms. They're repeated at the second heartbeat, at 100ms.
  report = report_of("campaign n1\nwait 30ms\nlookup api\nwait 1ms\npartition n1\nwait 3ms\nheal")
  expect report.contains(" 110ms  n1 has check 1.1 confirmed")
}

test "what a minority was asked is listed as unfinished" {
  report = report_of("campaign n1\nwait 30ms\npartition n1\nlookup api times 2\nregister api a")
  expect report.contains("Never answered\n    30ms  api at n1 (2 times)\n\n")
  expect report.contains("Never acknowledged\n    30ms  api = a at n1\n\n")
}

test "a minority answers only after the heal, and never acknowledges what it took meanwhile" {
  input = """
    nodes 5
    election 100s
    campaign n1
    wait 20ms
    register api 10.0.0.1
    wait 20ms
    partition n1 n2 | n3 n4 n5
    campaign n3
    wait 20ms
    register api 10.0.0.2 at n3
    register api 10.0.0.3 at n1
    wait 20ms
    lookup api at n1 times 10
    lookup api at n2
    lookup api at n4 times 100
    wait 100ms
    heal
    """
  expect report_of(input) == """
    Timeline
         0ms  -- nodes campaign after 100000ms of silence
         0ms  n1 campaigns for term 1
        10ms  n1 leads term 1
        20ms  n1 logs api = 10.0.0.1 as entry 2
        20ms  n1 commits entry 1 in its own term, and may now answer
        30ms  n1 acknowledges api = 10.0.0.1
        40ms  -- a partition isolates n1 n2 | n3 n4 n5
        40ms  n3 campaigns for term 2
        50ms  n3 leads term 2
        60ms  n3 logs api = 10.0.0.2 as entry 4
        60ms  n1 logs api = 10.0.0.3 as entry 3
        60ms  n3 commits entry 3 in its own term, and may now answer
        70ms  n3 acknowledges api = 10.0.0.2
        80ms  n1 is asked for api (10 times)
        80ms  n2 is asked for api
        80ms  n4 is asked for api (100 times)
        80ms  n1 starts check 1.1 at commit position 2
        85ms  n3 starts check 2.1 at commit position 4
        95ms  n3 has check 2.1 confirmed by n3 n4 n5
       100ms  n4 answers api = 10.0.0.2 [asked at 80ms, check 2.1, entry 4 applied] (100 times)
       180ms  -- the network heals
       205ms  n1 learns that term 1 is over, and steps down
       210ms  n3 starts check 2.2 at commit position 4
       220ms  n3 has check 2.2 confirmed by n1 n2 n3
       225ms  n1 answers api = 10.0.0.2 [asked at 80ms, check 2.2, entry 4 applied] (10 times)
       225ms  n2 answers api = 10.0.0.2 [asked at 80ms, check 2.2, entry 4 applied]

    Never acknowledged
        60ms  api = 10.0.0.3 at n1

    Check  Leader  Position  Confirmed by  Messages  Lookups  Saved
    1.1    n1             2  no majority         14        0      0
    2.1    n3             4  n3 n4 n5             6      100    792
    2.2    n3             4  n1 n2 n3             8       11     98

    Answered 111 lookups with 2 checks.
    Lookups took 36 messages (28 for checks, 8 to borrow them).
    Batching saved 890 of the 926 that they'd have taken.
    Elections, entries and heartbeats took 260 messages.

    """
}

test "a partition replaces the one before it, and what's unfinished is listed in order" {
  input = """
    nodes 4
    election 100s
    campaign n1
    wait 30ms
    probe n1 n2
    partition n4
    partition n3 n4
    lookup web at n3
    lookup db at n2
    lookup web times 2
    lookup api
    register db 10.0.0.9
    wait 5ms
    lookup api at n4
    """
  expect report_of(input) == """
    Timeline
         0ms  -- nodes campaign after 100000ms of silence
         0ms  n1 campaigns for term 1
        10ms  n1 leads term 1
        20ms  n1 commits entry 1 in its own term, and may now answer
        30ms  -- checks probe n1 n2
        30ms  -- a partition isolates n4
        30ms  -- a partition isolates n3 n4
        30ms  n3 is asked for web
        30ms  n2 is asked for db
        30ms  n1 is asked for web (2 times)
        30ms  n1 is asked for api
        30ms  n1 logs db = 10.0.0.9 as entry 2
        30ms  n1 starts check 1.1 at commit position 1, and probes every node, as the list is too short
        35ms  n4 is asked for api

    Never answered
        30ms  api at n1
        30ms  web at n1 (2 times)
        30ms  db at n2
        30ms  web at n3
        35ms  api at n4

    Never acknowledged
        30ms  db = 10.0.0.9 at n1

    Check  Leader  Position  Confirmed by  Messages  Lookups  Saved
    1.1    n1             1  no majority         42        0      0

    Answered 0 lookups with 0 checks.
    Lookups took 75 messages (42 for checks, 33 to borrow them).
    Batching saved 0 of the 75 that they'd have taken.
    Elections, entries and heartbeats took 102 messages.

    """
}

test "a repeated message counts once towards a majority, and a lost probe is sent again" {
  input = """
    campaign n1
    wait 30ms
    duplicate 100%
    lookup api at n2 times 3
    wait 30ms
    duplicate 0%
    loss 100%
    lookup api times 2
    wait 1ms
    loss 0%
    """
  expect report_of(input) == """
    Timeline
         0ms  n1 campaigns for term 1
        10ms  n1 leads term 1
        20ms  n1 commits entry 1 in its own term, and may now answer
        30ms  -- 100% of messages arrive twice
        30ms  n2 is asked for api (3 times)
        35ms  n1 starts check 1.1 at commit position 1
        45ms  n1 has check 1.1 confirmed by n1 n2
        50ms  n2 answers api isn't registered [asked at 30ms, check 1.1, entry 1 applied] (3 times)
        60ms  -- 0% of messages arrive twice
        60ms  -- 100% of messages are lost
        60ms  n1 is asked for api (2 times)
        60ms  n1 starts check 1.2 at commit position 1
        61ms  -- 0% of messages are lost
       160ms  n1 has check 1.2 confirmed by n1 n2
       160ms  n1 answers api isn't registered [asked at 60ms, check 1.2, entry 1 applied] (2 times)

    Check  Leader  Position  Confirmed by  Messages  Lookups  Saved
    1.1    n1             1  n1 n2                6        3     16
    1.2    n1             1  n1 n2                6        2      6

    Answered 5 lookups with 2 checks.
    Lookups took 14 messages (12 for checks, 2 to borrow them).
    Batching saved 22 of the 36 that they'd have taken.
    Elections, entries and heartbeats took 98 messages.

    """
}
