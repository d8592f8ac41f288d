// How a follower borrows the leader's checks, when requests and grants are slow, repeated or lost.
import ../report { report_of }

test "a request that's repeated during its check starts no other" {
  input = """
    delay 30ms
    campaign n1
    wait 200ms
    register api 10.0.0.1
    wait 245ms
    lookup api at n2
    """
  expect report_of(input) == """
    Timeline
         0ms  -- messages take 30ms
         0ms  n1 campaigns for term 1
        60ms  n1 leads term 1
       120ms  n1 commits entry 1 in its own term, and may now answer
       200ms  n1 logs api = 10.0.0.1 as entry 2
       260ms  n1 acknowledges api = 10.0.0.1
       445ms  n2 is asked for api
       475ms  n1 starts check 1.1 at commit position 2
       535ms  n1 has check 1.1 confirmed by n1 n2
       565ms  n2 answers api = 10.0.0.1 [asked at 445ms, check 1.1, entry 2 applied]

    Check  Leader  Position  Confirmed by  Messages  Lookups  Saved
    1.1    n1             2  n1 n2                4        1      0

    Answered 1 lookup with 1 check.
    Lookups took 7 messages (4 for checks, 3 to borrow them).
    Batching saved 0 of the 7 that they'd have taken.
    Elections, entries and heartbeats took 124 messages.

    """
}

test "a request that crosses its grant gets that grant again, and no check" {
  input = """
    delay 30ms
    campaign n1
    wait 200ms
    register api 10.0.0.1
    wait 200ms
    lookup api at n2 times 10
    """
  expect report_of(input) == """
    Timeline
         0ms  -- messages take 30ms
         0ms  n1 campaigns for term 1
        60ms  n1 leads term 1
       120ms  n1 commits entry 1 in its own term, and may now answer
       200ms  n1 logs api = 10.0.0.1 as entry 2
       260ms  n1 acknowledges api = 10.0.0.1
       400ms  n2 is asked for api (10 times)
       430ms  n1 starts check 1.1 at commit position 2
       490ms  n1 has check 1.1 confirmed by n1 n2
       520ms  n2 answers api = 10.0.0.1 [asked at 400ms, check 1.1, entry 2 applied] (10 times)

    Check  Leader  Position  Confirmed by  Messages  Lookups  Saved
    1.1    n1             2  n1 n2                4       10     54

    Answered 10 lookups with 1 check.
    Lookups took 8 messages (4 for checks, 4 to borrow them).
    Batching saved 54 of the 62 that they'd have taken.
    Elections, entries and heartbeats took 120 messages.

    """
}

test "a lost grant is sent again, but a later lookup needs a new check" {
  input = """
    campaign n1
    wait 20ms
    register api 10.0.0.1
    wait 40ms
    lookup api at n2
    wait 17ms
    partition n2
    wait 1ms
    heal
    wait 182ms
    lookup api at n2
    wait 17ms
    partition n2
    wait 1ms
    heal
    register api 10.0.0.2
    wait 20ms
    lookup api at n2
    """
  expect report_of(input) == """
    Timeline
         0ms  n1 campaigns for term 1
        10ms  n1 leads term 1
        20ms  n1 logs api = 10.0.0.1 as entry 2
        20ms  n1 commits entry 1 in its own term, and may now answer
        30ms  n1 acknowledges api = 10.0.0.1
        60ms  n2 is asked for api
        65ms  n1 starts check 1.1 at commit position 2
        75ms  n1 has check 1.1 confirmed by n1 n2
        77ms  -- a partition isolates n2
        78ms  -- the network heals
       160ms  n2 answers api = 10.0.0.1 [asked at 60ms, check 1.1, entry 2 applied]
       260ms  n2 is asked for api
       265ms  n1 starts check 1.2 at commit position 2
       275ms  n1 has check 1.2 confirmed by n1 n2
       277ms  -- a partition isolates n2
       278ms  -- the network heals
       278ms  n1 logs api = 10.0.0.2 as entry 3
       288ms  n1 acknowledges api = 10.0.0.2
       298ms  n2 is asked for api
       355ms  n1 starts check 1.3 at commit position 3
       365ms  n1 has check 1.3 confirmed by n1 n2
       370ms  n2 answers api = 10.0.0.2 [asked at 260ms, check 1.3, entry 3 applied]
       370ms  n2 answers api = 10.0.0.2 [asked at 298ms, check 1.3, entry 3 applied]

    Check  Leader  Position  Confirmed by  Messages  Lookups  Saved
    1.1    n1             2  n1 n2                4        1      0
    1.2    n1             2  n1 n2                4        0      0
    1.3    n1             3  n1 n2                4        2      6

    Answered 3 lookups with 2 checks.
    Lookups took 20 messages (12 for checks, 8 to borrow them).
    Batching saved 6 of the 26 that they'd have taken.
    Elections, entries and heartbeats took 124 messages.

    """
}

test "a follower's lookup that waits for an earlier request takes nearly twelve delays" {
  input = """
    delay 100ms
    heartbeat 600ms
    election 2s to 4s
    campaign n1
    wait 1s
    lookup api at n2
    wait 1ms
    lookup db at n2
    wait 98ms
    lookup api at n1
    wait 599ms
    lookup api at n1
    """
  expect report_of(input) == """
    Timeline
         0ms  -- messages take 100ms
         0ms  -- heartbeats come every 600ms
         0ms  -- nodes campaign after 2000ms to 4000ms of silence
         0ms  n1 campaigns for term 1
       200ms  n1 leads term 1
       400ms  n1 commits entry 1 in its own term, and may now answer
      1000ms  n2 is asked for api
      1001ms  n2 is asked for db
      1099ms  n1 is asked for api
      1099ms  n1 starts check 1.1 at commit position 1
      1299ms  n1 has check 1.1 confirmed by n1 n2
      1299ms  n1 starts check 1.2 at commit position 1
      1299ms  n1 answers api isn't registered [asked at 1099ms, check 1.1, entry 1 applied]
      1499ms  n1 has check 1.2 confirmed by n1 n2
      1599ms  n2 answers api isn't registered [asked at 1000ms, check 1.2, entry 1 applied]
      1698ms  n1 is asked for api
      1698ms  n1 starts check 1.3 at commit position 1
      1898ms  n1 has check 1.3 confirmed by n1 n2
      1898ms  n1 starts check 1.4 at commit position 1
      1898ms  n1 answers api isn't registered [asked at 1698ms, check 1.3, entry 1 applied]
      2098ms  n1 has check 1.4 confirmed by n1 n2
      2198ms  n2 answers db isn't registered [asked at 1001ms, check 1.4, entry 1 applied]

    Check  Leader  Position  Confirmed by  Messages  Lookups  Saved
    1.1    n1             1  n1 n2                4        1      0
    1.2    n1             1  n1 n2                4        1      0
    1.3    n1             1  n1 n2                4        1      0
    1.4    n1             1  n1 n2                4        1      0

    Answered 4 lookups with 4 checks.
    Lookups took 20 messages (16 for checks, 4 to borrow them).
    Batching saved 0 of the 20 that they'd have taken.
    Elections, entries and heartbeats took 28 messages.

    """
}
