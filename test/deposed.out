Timeline
     0ms  n1 campaigns for term 1
    10ms  n1 leads term 1
    20ms  n1 logs api = 10.0.0.1 as entry 2
    20ms  n1 commits entry 1 in its own term, and may now answer
    30ms  n1 acknowledges api = 10.0.0.1
    40ms  -- a partition isolates n1 n2 | n3 n4 n5
    40ms  n3 campaigns for term 2
    50ms  n3 leads term 2
    60ms  n3 logs api = 10.0.0.2 as entry 4
    60ms  n3 commits entry 3 in its own term, and may now answer
    70ms  n3 acknowledges api = 10.0.0.2
    80ms  n1 is asked for api (10 times)
    80ms  n4 is asked for api (100 times)
    80ms  n1 starts check 1.1 at commit position 2
    85ms  n3 starts check 2.1 at commit position 4
    95ms  n3 has check 2.1 confirmed by n3 n4 n5
   100ms  n4 answers api = 10.0.0.2 [asked at 80ms, check 2.1, entry 4 applied] (100 times)
   180ms  -- the network heals
   205ms  n1 learns that term 1 is over, and steps down
   210ms  n3 starts check 2.2 at commit position 4
   220ms  n3 has check 2.2 confirmed by n1 n2 n3
   225ms  n1 answers api = 10.0.0.2 [asked at 80ms, check 2.2, entry 4 applied] (10 times)

Check  Leader  Position  Confirmed by  Messages  Lookups  Saved
1.1    n1             2  no majority         14        0      0
2.1    n3             4  n3 n4 n5             6      100    792
2.2    n3             4  n1 n2 n3             8       10     90

Answered 110 lookups with 2 checks.
Lookups took 32 messages (28 for checks, 4 to borrow them).
Batching saved 882 of the 914 that they'd have taken.
Elections, entries and heartbeats took 255 messages.
