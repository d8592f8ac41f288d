// How the lines of a script show up in the timeline.
import ../report { report_of }

test "each change to the network, and each pause, is shown at its time" {
  (command, text) = each(
    ("partition n3 n1 | n2", "a partition isolates n3 n1 | n2"),
    ("heal", "the network heals"),
    ("delay 1s", "messages take 1000ms"),
    ("delay 2ms to 9ms", "messages take 2ms to 9ms"),
    ("loss 7%", "7% of messages are lost"),
    ("duplicate 8%", "8% of messages arrive twice"),
    ("heartbeat 2s", "heartbeats come every 2000ms"),
    ("election 1s to 1000ms", "nodes campaign after 1000ms of silence"),
    ("election 1ms to 4294967295s", "nodes campaign after 1ms to 4294967295000ms of silence"),
    ("probe n3 n1 n2", "checks probe n1 n2 n3"),
    ("probe all", "checks probe every node"),
    ("pause n2", "n2 stops applying entries"),
    ("resume n3", "n3 applies entries again"),
  )
  expect report_of("wait 3ms\n{command}").starts_with("Timeline\n     3ms  -- {text}\n")
}

test "an address with a # in it goes whole to the node that's named" {
  input = """
    # Addresses may have fragments.
    campaign n1
    wait 20ms #settle
    register docs http://h/app#v1 # the first
    register docs http://h/app#v2 at n2
    wait 20ms
    lookup docs
    """
  expect report_of(input) == """
    Timeline
         0ms  n1 campaigns for term 1
        10ms  n1 leads term 1
        20ms  n1 logs docs = http://h/app#v1 as entry 2
        20ms  n2 refuses docs = http://h/app#v2, as it doesn't lead
        20ms  n1 commits entry 1 in its own term, and may now answer
        30ms  n1 acknowledges docs = http://h/app#v1
        40ms  n1 is asked for docs
        40ms  n1 starts check 1.1 at commit position 2
        50ms  n1 has check 1.1 confirmed by n1 n2
        50ms  n1 answers docs = http://h/app#v1 [asked at 40ms, check 1.1, entry 2 applied]

    Check  Leader  Position  Confirmed by  Messages  Lookups  Saved
    1.1    n1             2  n1 n2                4        1      0

    Answered 1 lookup with 1 check.
    Lookups took 4 messages (4 for checks, 0 to borrow them).
    Batching saved 0 of the 4 that they'd have taken.
    Elections, entries and heartbeats took 96 messages.

    """
}

test "before the first election, a registration is refused and a lookup waits" {
  input = """
    register api 10.0.0.1
    lookup api at n2
    campaign n1
    wait 12ms
    register api 10.0.0.2
    lookup api
    """
  expect report_of(input) == """
    Timeline
         0ms  n1 refuses api = 10.0.0.1, as it doesn't lead
         0ms  n2 is asked for api
         0ms  n1 campaigns for term 1
        10ms  n1 leads term 1
        12ms  n1 logs api = 10.0.0.2 as entry 2
        12ms  n1 is asked for api
        20ms  n1 commits entry 1 in its own term, and may now answer
        20ms  n1 starts check 1.1 at commit position 1
        22ms  n1 acknowledges api = 10.0.0.2
        30ms  n1 has check 1.1 confirmed by n1 n2
        30ms  n1 answers api = 10.0.0.2 [asked at 12ms, check 1.1, entry 2 applied]
        35ms  n2 answers api = 10.0.0.2 [asked at 0ms, check 1.1, entry 2 applied]

    Check  Leader  Position  Confirmed by  Messages  Lookups  Saved
    1.1    n1             1  n1 n2                4        2      4

    Answered 2 lookups with 1 check.
    Lookups took 6 messages (4 for checks, 2 to borrow them).
    Batching saved 4 of the 10 that they'd have taken.
    Elections, entries and heartbeats took 100 messages.

    """
}
