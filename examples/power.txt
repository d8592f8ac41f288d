# The power fails at every node at once.
campaign n1
wait 20ms
register api 10.0.0.1
wait 40ms

# These lookups are waiting for their check, and n1 has sent the new entry to nobody.
lookup api at n2 times 3
wait 2ms
register db 10.0.0.9
crash n1
crash n2
crash n3
lookup api times 1000
wait 5s

# Two nodes are a majority. The acknowledged address is in their logs, and the other is in n1's.
restart n1
restart n2
campaign n1
lookup api
lookup db at n2
