# n1 is cut off, and still thinks that it leads while the address changes on the other side.
nodes 5
campaign n1
wait 20ms
register api 10.0.0.1
wait 20ms

partition n1 n2 | n3 n4 n5
campaign n3
wait 20ms
register api 10.0.0.2 at n3
wait 20ms

# n1 has only the old address. Its check can't reach a majority, so these lookups wait.
lookup api at n1 times 10
lookup api at n4 times 100
wait 100ms
heal
