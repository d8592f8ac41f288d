// Heartbeats and elections, and the commands that change when they come.
import ../report { report_of }

test "heartbeats fall at multiples of the latest interval, and repeat probes and requests" {
  // What's sent at 30ms is lost. It's repeated at the second heartbeat, at 140ms and not 170ms.
  (node, answered) = each(("n1", 150), ("n2", 160))
  start = "campaign n1\nheartbeat 1s\nwait 30ms\nheartbeat 70ms"
  report = report_of("{start}\nloss 100%\nlookup api at {node}\nwait 1ms\nloss 0%")
  expect report.contains(" {answered}ms  {node} answers api")
}

test "with longer timeouts, a slow network answers" {
  input = """
    nodes 5
    delay 140ms
    heartbeat 600ms
    election 2s to 4s
    campaign n1
    wait 600ms
    register api 10.0.0.1
    wait 400ms
    lookup api at n3 times 100
    wait 10s
    """
  expect report_of(input) == """
    Timeline
         0ms  -- messages take 140ms
         0ms  -- heartbeats come every 600ms
         0ms  -- nodes campaign after 2000ms to 4000ms of silence
         0ms  n1 campaigns for term 1
       280ms  n1 leads term 1
       560ms  n1 commits entry 1 in its own term, and may now answer
       600ms  n1 logs api = 10.0.0.1 as entry 2
       880ms  n1 acknowledges api = 10.0.0.1
      1000ms  n3 is asked for api (100 times)
      1140ms  n1 starts check 1.1 at commit position 2
      1420ms  n1 has check 1.1 confirmed by n1 n2 n3
      1560ms  n3 answers api = 10.0.0.1 [asked at 1000ms, check 1.1, entry 2 applied] (100 times)

    Check  Leader  Position  Confirmed by  Messages  Lookups  Saved
    1.1    n1             2  n1 n2 n3             8      100    990

    Answered 100 lookups with 1 check.
    Lookups took 10 messages (8 for checks, 2 to borrow them).
    Batching saved 990 of the 1,000 that they'd have taken.
    Elections, entries and heartbeats took 184 messages.

    """
}

test "`election` restarts the timers, and the run still ends a second after its last line" {
  input = """
    campaign n1
    wait 60ms
    partition n3
    election 400ms
    heartbeat 300ms
    lookup api at n3
    """
  expect report_of(input) == """
    Timeline
         0ms  n1 campaigns for term 1
        10ms  n1 leads term 1
        20ms  n1 commits entry 1 in its own term, and may now answer
        60ms  -- a partition isolates n3
        60ms  -- nodes campaign after 400ms of silence
        60ms  -- heartbeats come every 300ms
        60ms  n3 is asked for api
       460ms  n3 campaigns for term 2
       860ms  n3 campaigns for term 3

    Never answered
        60ms  api at n3

    Answered 0 lookups with 0 checks.
    Lookups took 1 message (0 for checks, 1 to borrow them).
    Batching saved 0 of the 1 that they'd have taken.
    Elections, entries and heartbeats took 29 messages.

    """
}

test "`campaign` on a leader doesn't change who wins the next election" {
  input = """
    campaign n1
    wait 30ms
    campaign n1
    wait 100ms
    crash n1
    """
  expect report_of(input) == """
    Timeline
         0ms  n1 campaigns for term 1
        10ms  n1 leads term 1
        20ms  n1 commits entry 1 in its own term, and may now answer
       130ms  -- n1 crashes
       345ms  n3 campaigns for term 2
       355ms  n3 leads term 2
       365ms  n3 commits entry 2 in its own term, and may now answer

    Answered 0 lookups with 0 checks.
    Crashes cost 0 lookups (0 lost, 0 refused).
    Lookups took 0 messages (0 for checks, 0 to borrow them).
    Batching saved 0 of the 0 that they'd have taken.
    Elections, entries and heartbeats took 74 messages.

    """
}
