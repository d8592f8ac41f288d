# Lookups that arrive during a check can't use it, so they all share the next one.
nodes 5
campaign n1
wait 20ms
register api 10.0.0.1
register db 10.0.0.9
wait 20ms

lookup api at n1
wait 2ms
lookup api at n1 times 500
lookup db at n2 times 300
lookup cache at n3 times 200
