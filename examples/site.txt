# n1, n2 and n3 are at the main site. The same lookups come twice, and cost less the second time.
nodes 5
campaign n1
wait 20ms
register api 10.0.0.1
wait 20ms

lookup api at n5 times 100
wait 40ms

probe n1 n2 n3
lookup api at n5 times 100
